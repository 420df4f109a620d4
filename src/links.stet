// What the daemon knows about one link.
import ./layout { Place }
import ./penalty { Penalty, Policy, Uptime, points_per_drop }
import ./words { Monitor, State, Word, Words }

pub type Action = withhold | restore

// What the operator's command has done to a link. In the last four cases, it may or may not be
// withheld.
pub type Service =
  | in_use
  | withheld
  | withholding  // its withhold is running
  | unsure       // its restore is running, or an earlier run may have left it withheld
  | failed(Action, retry_at: Uptime)
  | doubted(retry_at: Uptime)  // it was restored, but a stray withhold may undo that until then

pub const retry_delay = 5s

// What has become of a link whose command has just ended. This alone decides whether a restore
// counts.
pub fn Service.after(action: Action, is_done: Bool, stray_end: Uptime?, now: Uptime) -> Service {
  // A command is only believed if it succeeded, and no stray can undo it.
  claim (result is :in_use) == (is_done and action is :restore and stray_end is none)
  claim (result is :withheld) == (is_done and action is :withhold)
  claim if not is_done { result == :failed(action, now + 5s) }

  if not is_done { return :failed(action, now + retry_delay) }

  match action {
    :withhold => :withheld
    :restore => if stray_end is some(end) { :doubted(end) } else { :in_use }
  }
}

// When this command is due again, if it was the link's latest and has to be repeated.
pub fn Service.retry_at(self, action: Action) -> Uptime? {
  match self {
    :failed(failed, retry_at) if failed == action => retry_at
    :doubted(retry_at) if action is :restore => retry_at
    else => none
  }
}

// In which run of the daemon a link was last reported.
pub type Heard = not_yet | in_earlier_run | in_this_run

pub data Link {
  name: Text,
  from: Place,
  to: Place,
  words: Words = Words(),
  heard: Heard = :not_yet,
  penalty: Penalty = Penalty {},
  service: Service = :in_use,
  withheld_at: Uptime = 0s,  // when its latest withhold started, not counting retries
}

pub fn Link.of(entry: layout.Entry) -> Link {
  Link { name: entry.name, from: entry.from, to: entry.to }
}

// What a report turned out to be. A repeat calls for no plan, save or line in the log.
pub type Hearing = news | repeat | refused

// Takes in a monitor's report.
pub fn Link.hear(
  edit self,
  monitor: Monitor,
  state: State,
  policy: Policy,
  now: Uptime,
) -> Hearing {
  spec before = (old @words).all

  // Only eight other monitors' downs can keep a report out, and then nothing changes.
  claim (result is :refused)
    == (before.size == 8 and before.all(word => word.monitor != monitor and word.state is :down))

  claim if result is :refused {
    self == old self
  } else {
    self == Link { ..old self, words: @words, heard: :in_this_run, penalty: @penalty }
  }

  // The report becomes its monitor's last word, and an up lasts for just the policy's time.
  claim if result is not :refused {
    any word in @words.all {
      word.monitor == monitor
        and word.state == state
        and (state is :down or word.expires_at == now + policy.stale_after)
    }
  }

  // It renews no other monitor's up, and ends no other's down.
  claim every word in @words.all { word.monitor == monitor or before.has(word) }
  claim every word in before {
    if word.state is :down and word.monitor != monitor { @words.all.has(word) }
  }

  // A drop adds a penalty, and no other report does.
  claim if state == :down and old @heard != :not_yet and before.all(word => word.state is :up) {
    @penalty.dropped_at == now
      and @penalty.points_at_drop == (old @penalty).points(policy, now) + points_per_drop
  } else {
    @penalty == old @penalty
  }

  // A monitor that repeats itself costs the link nothing, whatever the others have said.
  claim if before.any(word => word.monitor == monitor and word.state == state) {
    @penalty == old @penalty
  }

  // A repeat says what its monitor last said, so it neither begins nor ends a down.
  claim if result is :repeat {
    before.any(word => word.monitor == monitor and word.state == state)
  }

  // It can only keep the link up for longer.
  claim if result is :repeat {
    old @heard == :in_this_run and every time: Uptime {
      if (old @words).is_up(time) { @words.is_up(time) }
    }
  }

  expires_at = if state is :up { now + policy.stale_after } else { forever }
  is_repeat = @heard is :in_this_run
    and @words.last_from(monitor) is some(earlier)
    and earlier.state == state
    and now < earlier.expires_at <= expires_at
  is_drop = state is :down and @heard is not :not_yet and not @words.has_down()
  if not @words.put(Word { monitor, state, said_at: now, expires_at }) { return :refused }

  if is_drop { @penalty = @penalty.after_drop(policy, now) }
  @heard = :in_this_run
  if is_repeat { :repeat } else { :news }
}

pub fn Link.is_known_up(self, now: Uptime) -> Bool { @heard is :in_this_run and @words.is_up(now) }

// When `--min-hold` lets the link back if its latest withhold works, or none without that option.
// `--max-hold` comes first, so that a steady link is still back within a fixed limit.
pub fn Link.min_hold_end(self, policy: Policy) -> Uptime? {
  min_hold = try policy.min_hold
  min(@withheld_at + min_hold, @penalty.dropped_at + policy.max_hold)
}

// Whether households can rely on this link now.
pub fn Link.is_carrying(self, now: Uptime) -> Bool { @is_known_up(now) and @service is :in_use }
