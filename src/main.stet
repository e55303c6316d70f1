// salvage URL FOLDER --budget N
//
// Saves as much of a closing website as a request budget allows.
import cli
import io
import settings
import sockets
import system
import web
import ./address
import ./archive
import ./crawl { Crawl }
import ./ledger { Ledger }
import ./rescue
import ./schedule { Patience }
import ./visitor { Budget, Limits, Visitor }

// So the budget and the pauses cover every request.
claim never uses network except [visitor.Visitor.get]

// One visitor knows of every request, and of every pause that the site has asked for.
claim before Visitor.new(_, _) { not Visitor.new called }

// Only robots.txt is requested until it has been read, and every later request waits for its delay.
claim before Visitor.get(client, _) {
  every rescue.read_robots returned robots { client.crawl_delay >= (robots.delay else 0s) }
}

claim before rescue.save_pages(_, _, _) { rescue.read_robots returned _ }
claim never uses Visitor.get except [rescue.read_robots, rescue.save_pages]

// No address is recorded as saved until its file has been written.
claim before Ledger.settle(_, _, state) {
  if state is :saved(file) {
    last archive.Archive.save_page returned written and written == file
  }
}

// Saves a website into a new folder, and learns which of its addresses aren't worth a request.
data Options {
  url: cli.Setting,         // the page to start from
  folder: cli.File,         // a new or empty folder
  budget: Budget,           // the most requests to make, counting robots.txt and retries
  patience: Patience = 30,  // abandon a pattern after this many pages in a row with nothing new
  pause: Pause = 1s,        // the least time between requests; the site may ask for more
  timeout: Period = 60s,    // how long one request may take
  time_limit: Period?,      // start no request after this long, such as 5h
  ignore_disallow: Bool,    // also request what robots.txt disallows
}

Options is cli.Cli { url as "URL", folder as "FOLDER" }

type Pause = Duration where it >= 0s, "can't be negative"
type Period = Duration where it > 0s, "has to be more than 0s"

table Problem   | exit_code: u8 {
  nothing_saved | 1
  bad_argument  | 2
  cannot_write  | 3
}

data Failure { problem: Problem, message: Text }

fn failure(problem: Problem, take message: Text) -> Failure { Failure { problem, message } }

fn run(options: Options) {
  claim before Visitor.get(sender, _) {
    sender.limits.budget == options.budget and sender.limits.pause == options.pause
  }

  bad_url = failure(
    :bad_argument,
    "URL has to be http:// or https://, in ASCII, with no user name or #fragment",
  )
  some(:web(start)) = address.resolve(options.url.text(), "") else fail bad_url
  url = settings.parse_url(options.url.setting()) else fail bad_url
  site = web.origin_site(url) catch _ { fail bad_url }
  archive.check_unused(options.folder.path()) catch e { fail failure(:bad_argument, "{e}") }
  var client = Visitor(site, Limits {
    budget: options.budget,
    pause: options.pause,
    timeout: options.timeout,
    time_limit: options.time_limit else forever,
  })

  robots = rescue.read_robots(edit client, address.origin(start)) catch e {
    fail failure(:nothing_saved, "can't learn the site's pauses from robots.txt: {e.why}")
  }

  for line in robots.unclear {
    Log.line("can't be sure what robots.txt means by {line}, so check that --pause covers it")
  }

  // The folder has stayed empty so far, so a run that couldn't begin can simply be repeated.
  folder = archive.create(options.folder.path()) catch e { fail failure(:cannot_write, "{e}") }
  client.obey_crawl_delay(robots.delay else 0s)
  obeyed = if options.ignore_disallow { robots.without_disallow() } else { robots }
  var crawl = Crawl(start, obeyed, options.patience)
  (ending, signal) = sockets.until_signal([:int, :term, :hup], 30s, () => {
    rescue.save_pages(edit crawl, edit client, folder)
  })

  outcome = rescue.write_reports(crawl, client.spent, ending, folder) catch e {
    fail failure(:cannot_write, "can't write the reports: {e}")
  }

  Console.print(outcome.summary.trim_end())
  if signal is some(received) { Signals.exit_with_signal(received) }
  if ending is :cannot_save(e) { fail failure(:cannot_write, "can't save a page: {e}") }
  if not outcome.is_anything_saved {
    fail failure(:nothing_saved, "nothing was saved, and addresses.csv says why")
  }
}

fn main() -> u8 {
  options = cli.read<Options>("salvage") catch e { return cli.report(e) }
  run(options) catch e {
    return io.report(e.problem.exit_code, "salvage: {system.unquoted_line(e.message)}")
  }

  0
}
