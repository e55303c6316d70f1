// salvage URL FOLDER --budget N [--resume]
//
// Saves as much of a closing website as a request budget allows.
import cli
import io
import settings
import sockets
import system
import web
import ./address
import ./archive { Archive }
import ./crawl { Crawl }
import ./exclusion
import ./history { History, Refusal }
import ./journal { Journal, Terms }
import ./ledger { Ledger }
import ./report
import ./rescue { Ending, UnknownPauses }
import ./robots
import ./schedule { Patience }
import ./visitor { Budget, Limits, Stop, Visitor }

// So the budget and the pauses cover every request.
claim never uses network except [visitor.Visitor.get]

// One visitor knows of every request, and of every pause that the site has asked for.
claim before Visitor.new(_, _, past) {
  not Visitor.new called and last history.load returned so_far and past == so_far.past
}

// Only robots.txt is requested until it has been read, and every later request waits for its delay.
claim before Visitor.get(client, _, _) {
  every rescue.read_robots returned robots { client.crawl_delay >= (robots.delay else 0s) }
}

claim before rescue.save_pages(_, _, _, _) { rescue.read_robots returned _ }
claim never uses Visitor.get except [rescue.read_robots, rescue.save_pages]

// No address is recorded as saved until its file has been written, apart from those that earlier
// runs saved, whose files `history.load` checks.
claim before Ledger.settle(_, _, state) {
  if state is :saved(file) and history.load returned _ {
    last archive.Archive.save_page returned written and written == file
  }
}

// A run that's refused writes no page, record or report, and makes no request.
claim before Visitor.get(_, _, _) { archive.lock returned _ and history.load returned _ }
claim before io.save(_, _, _) { archive.lock returned _ and history.load returned _ }
claim before journal.open(_, _) { archive.lock returned _ and history.load returned _ }
claim before archive.open(_, _) { archive.lock returned _ and history.load returned _ }

// Saves a website into a folder, and learns which of its addresses aren't worth a request.
data Options {
  url: cli.Setting,         // the page to start from
  folder: cli.File,         // a new or empty folder, or with --resume a rescue's
  budget: Budget,           // the most requests for all the runs, counting robots.txt and retries
  patience: Patience = 30,  // abandon a pattern after this many pages in a row with nothing new
  pause: Pause = 1s,        // the least time between requests; the site may ask for more
  timeout: Period = 60s,    // how long one request may take
  time_limit: Period?,      // start no request after this run has gone on this long, such as 5h
  ignore_disallow: Bool,    // also request what robots.txt disallows
  exclude: Texts,           // leave out addresses whose path and query contain this
  resume: Bool,             // carry on the rescue in FOLDER, or start one if there's none
}

Options is cli.Cli {
  url as "URL", folder as "FOLDER", exclude as "--exclude TEXT"
}

fn Options.exclusions(self) -> List<Text> { Set.of(@exclude.map(given => given.text())).keys() }

type Texts = List<cli.AnyText>
type Pause = Duration where it >= 0s, "can't be negative"
type Period = Duration where it > 0s, "has to be more than 0s"

table Problem   | exit_code: u8 {
  nothing_saved | 1
  bad_argument  | 2
  cannot_write  | 3
}

data Failure { problem: Problem, message: Text }

fn failure(problem: Problem, take message: Text) -> Failure { Failure { problem, message } }

fn run(options: Options) {
  claim before Visitor.get(sender, _, _) {
    sender.limits.budget == options.budget and sender.limits.pause == options.pause
  }

  // A bad TEXT is refused before the folder is made or locked, and so before any request.
  claim before archive.lock(_) {
    not options.exclusions().has("")
      and last address.resolve returned some(:web(first))
      and not exclusion.is_named(first, options.exclusions())
  }

  began = Clock.monotonic()
  bad_url = failure(
    :bad_argument,
    "URL has to be http:// or https://, in ASCII, with no user name or #fragment",
  )
  some(:web(start)) = address.resolve(options.url.text(), "") else fail bad_url
  url = settings.parse_url(options.url.setting()) else fail bad_url
  site = web.origin_site(url) catch _ { fail bad_url }
  exclusions = options.exclusions()
  if exclusions.has("") { fail failure(:bad_argument, "--exclude can't be empty") }
  if exclusion.first_match(exclusions, start) is some(text) {
    fail failure(:bad_argument, "--exclude {text} would leave out URL itself")
  }

  path = options.folder.path()
  _lock = archive.lock(path) catch e {
    fail if e.reason is :busy {
      failure(:bad_argument, "can't use {path.display()}: another run is using it")
    } else {
      failure(:bad_argument, "{e}")
    }
  }

  var so_far = history.load(path, start, options.resume) catch e {
    fail failure(:bad_argument, match e {
      Refusal(refusal) => "can't use {path.display()}: {refusal.text()}"
      io.Error(error) => "{error}"
    })
  }

  var record = so_far.open_record(path) catch e { fail failure(:cannot_write, "{e}") }
  folder = archive.open(path, so_far.stock) catch e { fail failure(:cannot_write, "{e}") }
  time_limit = if options.time_limit is some(limit) {
    limit - (Clock.monotonic() - began)
  } else {
    forever
  }

  limits = Limits {
    budget: options.budget,
    pause: options.pause,
    timeout: options.timeout,
    time_limit,
  }

  var client = Visitor(site, limits, so_far.past)
  (ending, signal) = sockets.until_signal([:int, :term, :hup], 30s, () => {
    make_requests(options, edit so_far, edit client, edit record, folder)
  })

  if reason_for_no_reports(ending, so_far) is some(why) {
    if signal is some(received) { Signals.exit_with_signal(received) }
    fail failure(:nothing_saved, "can't learn the site's pauses from robots.txt: {why}")
  }

  // The run may have stopped before it could tell the crawl its terms.
  var crawl = so_far.crawl.take() else Crawl(start, robots.absent(), options.patience)
  crawl.exclude(exclusions)
  outcome = rescue.write_reports(crawl, client.spent, ending, folder) catch e {
    fail failure(:cannot_write, "can't write the reports: {e}")
  }

  share: Text = if so_far.is_new() {
    ""
  } else {
    report.share_of_run(client.spent - client.spent_earlier)
  }

  Console.print((outcome.summary + share).trim_end())
  if signal is some(received) { Signals.exit_with_signal(received) }
  if ending is :cannot_save(e) { fail failure(:cannot_write, "can't save a page: {e}") }
  if not outcome.is_anything_saved {
    fail failure(:nothing_saved, "nothing was saved, and addresses.csv says why")
  }
}

fn make_requests(
  options: Options,
  edit so_far: History,
  edit client: Visitor,
  edit record: Journal,
  folder: Archive,
) -> Ending {
  {
    origin = address.origin(so_far.start)
    rules = rescue.read_robots(edit client, edit record, origin, so_far.terms?.robots)
    for line in rules.unclear {
      Log.line("can't be sure what robots.txt means by {line}, so check that --pause covers it")
    }

    client.obey_crawl_delay(rules.delay else 0s)
    terms = Terms {
      robots: rules,
      ignore_disallow: options.ignore_disallow,
      patience: options.patience,
      exclusions: options.exclusions(),
    }

    if not so_far.lost.is_empty() { record.add(:lost(so_far.lost)) }
    record.add(:terms(terms))
    ending = rescue.save_pages(edit so_far.begin_run(terms), edit client, edit record, folder)
    record.add(:stop)
    ending
  } catch e {
    match e {
      UnknownPauses(unknown) => :unknown_pauses(unknown.why)
      Stop(stop) => :stopped(stop)
      io.Error(error) => :cannot_save(error)
    }
  }
}

// A run that can't get as far as the first page has nothing to report, unless it has only stopped,
// and there were others before it.
fn reason_for_no_reports(ending: Ending, so_far: History) -> Text? {
  match ending {
    :unknown_pauses(why) => why
    :stopped(stop) if so_far.is_new() and so_far.crawl is none => stop.text
    else => none
  }
}

// It's pub so that src/main_tests/ can run it.
pub fn main() -> u8 {
  options = cli.read<Options>("salvage") catch e { return cli.report(e) }
  run(options) catch e {
    return io.report(e.problem.exit_code, "salvage: {system.unquoted_line(e.message)}")
  }

  0
}
