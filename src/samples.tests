// Links for tests to start from.
import ./links { Link }
import ./penalty { Uptime, usual_policy }
import ./words { State }

// The link after a report with no name.
pub fn told(take link: Link, state: State, now: Uptime = 0s) -> Link {
  _ = link.hear(none, state, usual_policy, now)
  link
}
