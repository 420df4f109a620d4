// Decides which command to run next. Each choice is made afresh from what the commands have really
// done, so one link is never withheld on the strength of another that has yet to be restored.
import ./links { Action, Link, Service, retry_delay }
import ./penalty { Policy, Uptime }
import ./ways_round { cuts_nobody_off, has_way_round }

// Whether the link's withhold hasn't failed, and started less than `--min-hold` ago.
spec fn is_within_min_hold(link: Link, policy: Policy, now: Uptime) -> Bool {
  link.service is :withheld | :withholding
    and policy.min_hold is some(min_hold)
    and now < link.withheld_at + min_hold
}

// A link that may be withheld is owed a restore if that cuts somebody off, or it's steady and has
// been out for long enough, or it's past the limit. Only one whose restore has just failed, or came
// before a stray's end, is left to wait.
pub spec fn is_owed_restore(mesh: [Link], at: Int, policy: Policy, now: Uptime) -> Bool {
  0 <= at < mesh.size
    and mesh[at].service is not :in_use
    and not (mesh[at].service is :failed(:restore, retry_at) | :doubted(retry_at)
      and now < retry_at)
    and (not cuts_nobody_off(mesh, at, now)
      or not (mesh[at].penalty.is_flapping(policy, now)
        or is_within_min_hold(mesh[at], policy, now))
      or now >= mesh[at].penalty.dropped_at + policy.max_hold)
}

pub spec fn is_any_restore_owed(mesh: [Link], policy: Policy, now: Uptime) -> Bool {
  any at in 0..mesh.size { is_owed_restore(mesh, at, policy, now) }
}

// Whether this command has to be repeated for the link, and it's too soon for that.
fn is_waiting_to_retry(link: Link, action: Action, now: Uptime) -> Bool {
  link.service.retry_at(action) is some(retry_at) and now < retry_at
}

fn should_be_withheld(mesh: [Link], at: Size, policy: Policy, now: Uptime) -> Bool {
  require at < mesh.size

  mesh[at].penalty.is_flapping(policy, now) and has_way_round(mesh, at, now)
}

// When the link will have waited out `--min-hold`, or none if it isn't waiting.
fn held_until(link: Link, policy: Policy, now: Uptime) -> Uptime? {
  end = try link.min_hold_end(policy)
  if link.service is :withheld | :withholding and now < end { end } else { none }
}

fn should_stay_out(mesh: [Link], at: Size, policy: Policy, now: Uptime) -> Bool {
  require at < mesh.size

  link = mesh[at]
  (link.penalty.is_flapping(policy, now) or held_until(link, policy, now) is not none)
    and has_way_round(mesh, at, now)
}

// The positions of the links that need this command now.
fn due(mesh: [Link], action: Action, policy: Policy, now: Uptime) -> List<Size> {
  List<Size>.filled_by(mesh.size, at => at).filter(at => {
    is_needed = match action {
      :withhold => mesh[at].service is not :withheld and should_be_withheld(mesh, at, policy, now)
      :restore => mesh[at].service is not :in_use and not should_stay_out(mesh, at, policy, now)
    }

    is_needed and not is_waiting_to_retry(mesh[at], action, now)
  })
}

// A first try goes before any retry, and retries take turns, so that a link whose command always
// hangs can't keep the others waiting for good.
fn turn(link: Link, action: Action) -> Uptime { link.service.retry_at(action) else -forever }

// Whether this link's restore has failed since restores last gave way to another command. If so,
// they have to give way again before it's retried, or two that hang would shut out all other work.
// A doubted link's second restore is a retry too, and is treated as if the first had failed
// `retry_delay` before its stray's end.
pub fn must_give_way(link: Link, gave_way_at: Uptime) -> Bool {
  // A first try never does, and nor does a retry that was already due when they last gave way.
  claim if result and gave_way_at >= 0s {
    link.service is :failed(:restore, retry_at) | :doubted(retry_at) and retry_at > gave_way_at
  }

  // A retry's turn comes `retry_delay` after the failure, so this asks if that was after they gave
  // way.
  turn(link, :restore) > gave_way_at + retry_delay
}

pub fn next_restore(mesh: [Link], policy: Policy, now: Uptime) -> Size? {
  // There's a restore for as long as any link that may be withheld cuts somebody off, or is past
  // its time or the limit. Only a link whose restore has to be repeated later is left to wait.
  claim if result is none {
    every at, link in mesh {
      link.service is :in_use
        or (link.service is :failed(:restore, retry_at) | :doubted(retry_at) and now < retry_at)
        or (cuts_nobody_off(mesh, at, now)
          and (now < link.penalty.steady_at(policy) or is_within_min_hold(link, policy, now))
          and now < link.penalty.dropped_at + policy.max_hold)
    }
  }

  // A restore that's owed is only put off for another, whose turn is no later.
  claim every at in 0..mesh.size {
    if is_owed_restore(mesh, at, policy, now) {
      result is some(best) and turn(mesh[best], :restore) <= turn(mesh[at], :restore)
    }
  }

  // A flapping link is only restored if somebody depends on it.
  claim if result is some(best) {
    best < mesh.size
      and mesh[best].service is not :in_use
      and not (mesh[best].penalty.is_flapping(policy, now) and cuts_nobody_off(mesh, best, now))
  }

  // So is one that's within `--min-hold`, until it's past the limit.
  claim if result is some(best) and is_within_min_hold(mesh[best], policy, now) {
    not cuts_nobody_off(mesh, best, now) or now >= mesh[best].penalty.dropped_at + policy.max_hold
  }

  // Links that reconnect somebody go first. Of those, the best may make the rest needless.
  due(mesh, :restore, policy, now).min_by(at => {
    link = mesh[at]
    (
      turn(link, :restore),
      has_way_round(mesh, at, now),
      not link.is_known_up(now),
      link.penalty.points(policy, now),
    )
  })
}

pub fn next_withhold(mesh: [Link], policy: Policy, now: Uptime) -> Size? {
  // A link is only ever withheld if it's flapping, and nobody would be cut off.
  claim if result is some(worst) {
    worst < mesh.size
      and mesh[worst].penalty.is_flapping(policy, now)
      and cuts_nobody_off(mesh, worst, now)
  }

  // A flapping link is only left in use if somebody depends on it.
  claim if result is none {
    every at, link in mesh {
      if link.service is :in_use and link.penalty.is_flapping(policy, now) {
        not cuts_nobody_off(mesh, at, now)
      }
    }
  }

  due(mesh, :withhold, policy, now)
    .min_by(at => (turn(mesh[at], :withhold), -mesh[at].penalty.points(policy, now)))
}

spec fn may_go_before(other: Link, link: Link) -> Bool {
  other.service is not :in_use and turn(other, :restore) <= turn(link, :restore)
}

// How many restores may start before this link's has ended, counting its own.
spec fn place_in_line(link: Link, mesh: [Link]) -> Int {
  mesh.count(other => may_go_before(other, link))
}

// Each restore is an owed link's own, or moves it up the line, even if it fails. So it waits for at
// most one restore of each other link that's out of use.
pub proof fn each_restore_shortens_the_line(
  mesh: [Link],
  at: Size,
  policy: Policy,
  now: Uptime,
  is_done: Bool,
  stray_end: Uptime?,
  ended_at: Uptime,
) {
  require is_owed_restore(mesh, at, policy, now), 0s <= now <= ended_at < forever
  require if stray_end is some(end) { now < end }  // Otherwise the restore has undone it.

  claim 1 <= place_in_line(mesh[at], mesh) <= mesh.count(link => link.service is not :in_use)
  claim if next_restore(mesh, policy, now) returns some(best) {
    tried = Link { ..mesh[best], service: Service.after(:restore, is_done, stray_end, ended_at) }
    best == at
      or place_in_line(mesh[at], mesh.with_item_at(best, tried))
        == place_in_line(mesh[at], mesh) - 1
  }

  // The link that's tried was ahead. Afterward it's in use, or its retry is at the back of the
  // line.
  if next_restore(mesh, policy, now) is some(best) {
    tried = Link { ..mesh[best], service: Service.after(:restore, is_done, stray_end, ended_at) }
    prove may_go_before(mesh[best], mesh[at])
    prove not may_go_before(tried, mesh[at])
  }
}

// The next time at which a command may become due without any news, or `forever`.
pub fn next_deadline(mesh: [Link], policy: Policy, now: Uptime) -> Uptime {
  claim every link in mesh {
    if link.penalty.is_flapping(policy, now) { result <= link.penalty.steady_at(policy) }
  }

  claim every link in mesh {
    if held_until(link, policy, now) is some(end) { result <= end }
  }

  claim every link in mesh {
    if link.service is :failed(_, retry_at) | :doubted(retry_at) and now < retry_at {
      result <= retry_at
    }
  }

  claim every link in mesh {
    if link.words.up_until is some(end) and now < end { result <= end }
  }

  claim if not is_any_restore_owed(mesh, policy, now) {
    every time: Uptime {
      if time < result { not is_any_restore_owed(mesh, policy, time) }
    }
  }

  var deadline = forever
  for link in mesh {
    if link.penalty.is_flapping(policy, now) {
      deadline = min(deadline, link.penalty.steady_at(policy))
    }

    if held_until(link, policy, now) is some(end) { deadline = min(deadline, end) }
    if link.service is :failed(_, retry_at) | :doubted(retry_at) and now < retry_at {
      deadline = min(deadline, retry_at)
    }

    if link.words.up_until is some(end) and now < end { deadline = min(deadline, end) }
  }

  deadline
}
