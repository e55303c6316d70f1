// The pause that this program adds by itself while the site seems overloaded. The pauses that the
// site asks for are the visitor's, and hold whatever this one is.
//
// Each overloaded response in a row doubles it, from 2 s to a minute, and any other response ends
// it. But two kinds of response say nothing of the site's load. They get no pause, and afterwards
// the doubling goes on from where it was:
// - A redirect that renews a known page's session code. A spell goes 2, 0, 4, 0, 8 with those.
// - The responses for robots.txt. A run that stopped at 8 s is followed by one that goes 8, 0, 16.
//
// A response may only show itself to be overloaded, or such a redirect, once the crawl has read it.
// So it's first taken to be fine, and `base` is kept until the next in case it wasn't.

const first_pause = 2s
pub const max_pause = 1m

pub type Backoff {
  pub readonly pause: Duration = 0s,  // What the next request waits for.
  pub readonly base: Duration = 0s,   // Where the doubling was before the last response.
  waited_out: Duration = 0s,          // Where it still is, if the last responses said nothing.
  inherited: Duration = 0s,           // Where the last run left it.
}

// `pause` and `base` are as they were recorded with the last run's last response, which was before
// the crawl had read it. So if the site was then down, that's taken in again.
pub fn Backoff.new(
  pause: Duration = 0s,
  base: Duration = 0s,
  is_site_down: Bool = false,
) -> Backoff {
  var backoff = Backoff { pause, base }
  if is_site_down { backoff.hear(:overload) }
  Backoff { ..backoff, inherited: backoff.pause }
}

pub type News =
  | response      // One has come.
  | overload      // It had a status such as 503, or the site is down. Twice counts as once.
  | renewal       // It was a redirect that renews a session code.
  | crawl_begins  // The responses so far were for robots.txt.

pub fn Backoff.hear(edit self, news: News) {
  claim if news is :renewal | :crawl_begins { @pause == old @pause and @base == old @base }

  match news {
    :response => self = Backoff { base: max(@pause, @waited_out), inherited: @inherited }
    :overload => @pause = (@base * 2).clamp(first_pause, max_pause)
    :renewal => @waited_out = @base
    :crawl_begins => @waited_out = @inherited
  }
}
