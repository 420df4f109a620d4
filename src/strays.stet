// A stray is a withhold that may still be running, though whatever would have stopped it has been
// killed. It could take effect after its link's restore, so a restore only counts if it starts once
// the stray has had all its time.
import time
import ./links { Link }
import ./penalty { Uptime }

// How long each link's stray may take. The next run counts that from its own start, since it can't
// know how long after the save the withhold began.
pub type Limits = Map<Text, time.Milliseconds>

pub data Stray { limit: Duration, ends_at: Uptime }

pub type Strays { pub readonly by_link: Map<Text, Stray> }

pub fn Strays.new() -> Strays { Strays { by_link: Map() } }

// Notes a stray that started no later than `now`.
pub fn Strays.add(edit self, link: Str, limit: Duration, now: Uptime) {
  claim @by_link.get(link) is some(stray) and stray.limit >= limit and stray.ends_at >= now + limit

  // No stray is lost, or gets less time.
  claim every name, earlier in old @by_link {
    @by_link.get(name) is some(stray)
      and stray.limit >= earlier.limit
      and stray.ends_at >= earlier.ends_at
  }

  earlier = @by_link.get(link) else Stray { limit, ends_at: now }
  @by_link[link] = Stray {
    limit: max(earlier.limit, limit),
    ends_at: max(earlier.ends_at, now + limit),
  }
}

// Notes a restore that has succeeded.
pub fn Strays.undo(edit self, link: Str, started_at: Uptime) {
  if @end(link) is some(end) and end <= started_at { _ = @by_link.swap_remove(link) }
}

// When the link's stray must have ended, or none if it has none left to undo.
pub fn Strays.end(self, link: Str) -> Uptime? { @by_link.get(link)?.ends_at }

// The earliest start for a restore of the link that no stray can undo.
pub fn Strays.clear_at(self, link: Str) -> Uptime { @end(link) else 0s }

// What the next run has to allow for. That includes a withhold that's running, in case of a kill.
pub fn Strays.limits(self, mesh: [Link], timeout: Duration) -> Limits {
  claim every link in mesh {
    if link.service is :withholding { result.get(link.name) is some(limit) and limit >= timeout }
  }

  claim every name, stray in @by_link { result.get(name) is some(limit) and limit >= stray.limit }

  var limits = Limits()
  for link in mesh {
    if link.service is :withholding { limits[link.name] = timeout }
  }

  for name, stray in @by_link {
    limits[name] = max(limits.get(name) else stray.limit, stray.limit)
  }

  limits
}
