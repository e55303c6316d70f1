// Tells a spell in which the whole site shows a notice from pages that are closed for good.
//
// When an answer is in doubt, a *control* is requested: a page that the site has shown before. If
// that gives the same answer, or isn't a whole page, the site is down. Once it's up, the address is
// requested again, and what it shows then is its own.
import xxh
import ./ledger { Id }
import ./outline

// Most notices have less text than this, in bytes, and most topics have more.
const short_text = 250

// How many alike answers in a row raise a doubt. Two of a topic are common, since its links come
// together. All errors look alike, so one that was an address's own says nothing of the next.
table doubtful_run(look: Look, is_known_as_own: Bool, is_short: Bool) -> Int {
  :error | _     | _     => 2
  _      | true  | _     => 16
  _      | false | true  => 2
  _      | false | false => 3
}

// How many of the errors and redirects just before a spell are taken to be part of it.
const max_pageless = 16

// An address that shows something else each time is believed after this many doubts.
const max_rounds = 2

// The site's first HTML pages are the controls. There are several, since any one may be deleted.
const max_controls = 8

// Answers are alike if they have the same look. It leaves out numbers, since a notice may have a
// clock.
pub type Look = page(u64) | redirect(u64) | error

// What an answer shows. `outlines` has those of a page's blocks.
pub data Sight {
  look: Look,
  route: Text,
  outlines: Set<u64> = Set(),
  size: Size = 0,  // Of a page's text.
  is_html: Bool = false,
  is_behind_redirect: Bool = false,
  is_asked_once: Bool = false,  // It's an error that isn't requested again because of a doubt.
  // It's a second fetch, and nothing of the first is left, or behind a redirect less than half.
  has_lost_its_text: Bool = false,
}

pub fn redirect_to(location: Str) -> Look { :redirect(xxh.xxh64(outline.of(location).text)) }

data Control { id: Id, sight: Sight, failures: Int = 0, is_allowed: Bool = true }

fn Control.likeness_to(self, other: Sight) -> Size {
  @sight.outlines.intersection(other.outlines).size
}

// `id` is the address to request again, if there is one. Once a control has answered, `own_text`
// has the outlines that it lacks, which are no menus.
data Doubt { id: Id?, sight: Sight, round: Int, own_text: Set<u64> = Set() }

// Alike answers in a row.
data Streak {
  sight: Sight? = none,  // The first one's.
  size: Int = 0,
  unchecked: List<Id> = [],  // The addresses that were taken to show it.
}

fn Streak.add(edit self, sight: Sight) {
  if @sight?.look != sight.look { self = Streak { sight } }
  @size += 1
}

fn Streak.believe(edit self, id: Id, look: Look) {
  if @sight?.look == look { @unchecked.push(id) }
}

pub type Trust =
  | own        // The answer is what the address shows.
  | in_doubt   // The address will be requested again.
  | confirmed  // It's like the answer that was in doubt, so that one is what the address shows.
  | notice     // The address keeps showing a notice that the whole site has shown.
  | control    // It only told whether the site is up.

// `taken_back` has the addresses whose earlier answers have turned out to be notices.
pub data Verdict { trust: Trust, taken_back: List<Id> = [] }

pub type Lookout {
  looks: Map<Id, Look> = Map(),  // What each address has been taken to show.
  controls: List<Control> = [],
  own_looks: Set<Look> = Set(),  // Those that came again while the site was up.
  notices: Set<Look> = Set(),  // The pages that a control has shown in place of its own.
  smallest: Map<Text, Size> = Map(),  // The least text on an HTML page, by route.
  uneven_routes: Set<Text> = Set(),  // Those that have given an error or a redirect.
  answers: Streak = Streak {},  // It leaves out the pages that come straight after their redirects.
  pages: Streak = Streak {},  // It leaves out the redirects.
  pageless: List<Id> = [],  // The latest errors and redirects, with no linked page among them.
  was_redirect: Bool = false,  // Whether the last answer was one.
  doubt: Doubt? = none,
  control: Size? = none,  // The position of the one that's being asked.
  pub readonly is_site_down: Bool = false,
  pub readonly noticed: Set<Id> = Set(),  // The addresses that got the notice during a spell.
}
  // While the site is down, nothing but a control is requested.
  claim if @is_site_down { @control is not none }

pub fn Lookout.new() -> Lookout { Lookout {} }

// The request that has to come next, if any does.
pub fn Lookout.next(self) -> Id? {
  if @control is some(at) { @controls[at].id } else { @doubted() }
}

pub fn Lookout.is_asking_control(self) -> Bool { @control is not none }

pub fn Lookout.doubted(self) -> Id? { (try @doubt).id }

// From now on, only these addresses may be requested.
pub fn Lookout.limit_to(edit self, is_allowed: fn(Id) -> Bool) {
  for edit control in @controls { control.is_allowed = is_allowed(control.id) }
  var doubt = @doubt.take() else return
  if doubt.id is some(id) and not is_allowed(id) { doubt.id = none }
  if @control is some(at) and not @controls[at].is_allowed {
    other = @best_control(doubt.sight)
    @is_site_down = @is_site_down and other is not none
    @control = other
  }

  if doubt.id is not none or @control is not none { @doubt = doubt }
}

// If a control is being asked, returns as much of its answer as is looked at.
pub fn Lookout.abridge(self, sight: Sight) -> Sight? {
  if @control is none { return none }
  Sight { ..sight, outlines: sight.outlines.intersection((try @doubt).sight.outlines) }
}

// Takes in every answer. `is_waiting` is false for a second fetch.
pub fn Lookout.judge(edit self, id: Id, sight: Sight, is_waiting: Bool) -> Verdict {
  claim if old @is_site_down { result.trust is :control }

  if @control is some(at) {
    return Verdict { trust: :control, taken_back: @hear_control(at, sight) }
  }

  doubt = @doubt.take() else return Verdict { trust: @weigh(id, sight, is_waiting, round: 1) }
  @settle(doubt, id, sight, is_waiting)
}

// Believes an answer, or raises a doubt. `round` counts the address's answers in a row.
fn Lookout.weigh(edit self, id: Id, sight: Sight, is_waiting: Bool, round: Int) -> Trust {
  require not @is_site_down

  // Redirects and their pages take turns, and either may be what's alike in a spell.
  was_redirect = replace(edit @was_redirect, sight.look is :redirect(_))
  is_detour = was_redirect and sight.is_behind_redirect and sight.look is :page(_)
  is_suspect = @is_suspect(sight)
  if not is_detour or is_suspect { @count_alike(sight) } else { @pages.add(sight) }
  alike = if sight.look is :page(_) { @pages.size } else { @answers.size }
  is_repeated =
    alike >= doubtful_run(sight.look, @own_looks.has(sight.look), sight.size < short_text)
  if round <= max_rounds and (is_repeated or is_suspect) { @control = @best_control(sight) }

  if @control is not none {
    @doubt = Doubt { id: if sight.is_asked_once { none } else { id }, sight, round }
    if not sight.is_asked_once { return :in_doubt }
  }

  if is_waiting { @believe(id, sight) }
  :own
}

fn Lookout.count_alike(edit self, sight: Sight) {
  @answers.add(sight)
  if sight.look is not :redirect(_) { @pages.add(sight) }
}

// Whether an answer is in doubt even if it comes alone.
fn Lookout.is_suspect(self, sight: Sight) -> Bool { @notices.has(sight.look) or @stands_out(sight) }

// Whether an answer is unlike any that its route has given, as the first notice of a spell often
// is.
fn Lookout.stands_out(self, sight: Sight) -> Bool {
  smallest = @smallest.get(sight.route) else return false
  match sight.look {
    :page(_) if @own_looks.has(sight.look) => false
    :page(_) => sight.has_lost_its_text or (sight.is_html and sight.size * 2 < smallest)
    :redirect(_) | :error => not sight.is_asked_once and not @uneven_routes.has(sight.route)
  }
}

// Of those that have failed least, the one that's least like the answer in doubt.
fn Lookout.best_control(self, doubted: Sight) -> Size? {
  best = try @controls
    .filter(control => control.is_allowed)
    .filter(control => control.sight.look != doubted.look and not @notices.has(control.sight.look))
    .min_by(
      control => (
        control.failures,
        control.likeness_to(doubted),
        control.sight.route == doubted.route,
      )
    )
  @controls.find_where(control => control.id == best.id)
}

fn Lookout.believe(edit self, id: Id, sight: Sight) {
  @looks[id] = sight.look
  @answers.believe(id, sight.look)
  @pages.believe(id, sight.look)
  if sight.look is not :page(_) {
    @pageless = @pageless.last_items(max_pageless - 1) + [id]
    if not sight.is_asked_once { @uneven_routes.add(sight.route) }
  } else if not sight.is_behind_redirect {
    @pageless.clear()
  }

  if not sight.is_html { return }
  @smallest[sight.route] = min(sight.size, @smallest.get(sight.route) else sight.size)

  // A page that a redirect led to may be the notice's own address, which stays up.
  is_fit = not sight.is_behind_redirect
    and not @controls.any(control => control.id == id or control.sight.look == sight.look)
  if @controls.is_empty()
      or (is_fit and @controls.count(control => control.is_allowed) < max_controls) {
    @controls.push(Control { id, sight })
  }
}

// Returns the addresses to take back.
fn Lookout.hear_control(edit self, at: Size, sight: Sight) -> List<Id> {
  require @control == at

  doubt = @doubt else panic("a control is only asked about a doubt")

  // A site may have several notices, or one whose words change.
  has_shrunk = sight.size * 2 < @controls[at].sight.size
  is_alike = sight.look == doubt.sight.look
  is_elsewhere = sight.is_behind_redirect and sight.has_lost_its_text
  is_notice = is_alike or has_shrunk or is_elsewhere or @notices.has(sight.look)
  @is_site_down = sight.look is not :page(_) or is_notice
  if @is_site_down { return @wait_for_site(at, doubt, sight) }

  // One that has failed may be gone for good, so this one is asked first from now on.
  for edit control in @controls { control.failures = min(control.failures, 1) }
  @controls[at].failures = 0
  @control = none
  @doubt = Doubt { ..doubt, own_text: doubt.sight.outlines.difference(sight.outlines) }
  if doubt.id is none {
    @doubt = none
    @pageless.clear()
    @answers = Streak {}
  }

  []
}

// Takes in a control's answer that shows the site to be down. Returns the addresses to take back.
fn Lookout.wait_for_site(edit self, at: Size, doubt: Doubt, sight: Sight) -> List<Id> {
  look = doubt.sight.look
  for suspect in [doubt.sight, @pages.sight else doubt.sight] {
    if sight.look is :page(_) and sight.look == suspect.look and @is_unrelated(at, suspect) {
      @notices.add(sight.look)
    }
  }

  @controls[at].failures += 1
  @control = @best_control(doubt.sight) else at

  // A page is only taken back if it's known to be a notice, since it may be all that there is of a
  // topic. A redirect is taken back even if the control's differs, since it may name its own page.
  var noticed = Set.of(@pageless)
  for id, shown in @looks {
    if @notices.has(shown) or (shown is :redirect(_) and shown == look) { noticed.add(id) }
  }

  @noticed.add_all(noticed)
  if doubt.id is some(id) { @noticed.add(id) }
  @take_back(noticed)
}

// Whether a control had nothing to do with an answer. Otherwise a changing box could be all that
// has made them alike. The start page is a kind of its own, for the sake of sites with just one
// route.
fn Lookout.is_unrelated(self, at: Size, doubted: Sight) -> Bool {
  likeness = @controls[at].likeness_to(doubted)
  (at == 0 or @controls[at].sight.route != doubted.route)
    and @controls.all(other => other.likeness_to(doubted) >= likeness)
}

// Takes in the answer of an address that was in doubt, now that the site has been up.
fn Lookout.settle(edit self, doubt: Doubt, id: Id, sight: Sight, is_waiting: Bool) -> Verdict {
  first = doubt.sight
  var earlier = Set.of(@answers.unchecked + replace(edit @pageless, []))
  if first.look is :page(_) {
    earlier.extend(replace(edit @pages, Streak { sight }).unchecked)
  }

  @answers = Streak { sight }
  if @notices.has(sight.look) { return Verdict { trust: :notice } }

  // A box may have changed in between.
  is_same = sight.look == first.look or sight.outlines.has_any(doubt.own_text)
  if not is_same or @notices.has(first.look) {
    // Unless this request has failed, there was a spell that ended before the control was asked.
    taken_back = if sight.look is :error { List<Id>() } else { @take_back(earlier) }
    trust = @weigh(id, sight, is_waiting or taken_back.has(id), doubt.round + 1)
    return Verdict { trust, taken_back }
  }

  // What comes again just after a spell may be the start of the next.
  if @noticed.has(id) { @count_alike(sight) } else { @own_looks.add(first.look) }
  if is_waiting { @believe(id, first) }
  Verdict { trust: :confirmed }
}

fn Lookout.take_back(edit self, ids: Set<Id>) -> List<Id> {
  @looks.retain((id, _) => not ids.has(id))
  @answers.unchecked.retain(id => not ids.has(id))
  @pages.unchecked.retain(id => not ids.has(id))
  @pageless.retain(id => not ids.has(id))
  ids.keys()
}
