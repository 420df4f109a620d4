// A link's penalty, which grows at each drop and fades by half in each half-life.

// A time, counted from when the machine started, so that setting the date doesn't move it. A time
// in an earlier boot is negative.
pub type Uptime = Duration

// Times stop growing at 18,000 years or more, so claims that add them are for those within 1,000.
pub spec fn is_plausible(time: Duration) -> Bool { time.abs() <= 24h * 365_250 }

pub type Points = Int where it >= 0
pub type Threshold = Int where it >= 1, "must be at least 1"
pub type Period = Duration where it > 0s, "must be more than 0s"

pub const points_per_drop = 1000

pub data Policy {
  half_life: Period,
  withhold_at: Threshold,
  restore_at: Threshold,
  max_hold: Period,
  min_hold: Period? = none,
  stale_after: Period,
}

// Three drops in a few minutes are flapping, and two never are.
pub const usual_policy = Policy {
  half_life: 15m,
  withhold_at: 2500,
  restore_at: 750,
  max_hold: 1h,
  stale_after: 5m,
}

// This only changes at a drop. Its value at any later time is worked out from there, so it doesn't
// matter how often anyone looks, or whether the daemon was running.
pub data Penalty {
  dropped_at: Uptime = 0s,
  points_at_drop: Points = 0,
  was_flapping: Bool = false,  // whether the latest drop left the link flapping
}

pub fn Penalty.points(self, policy: Policy, now: Uptime) -> Points {
  if now <= @dropped_at { return @points_at_drop }

  half_lives = (now - @dropped_at).float_seconds() / policy.half_life.float_seconds()
  faded = F64(@points_at_drop) * F64(0.5).pow(half_lives)
  faded.round().to_int() else panic("fading only makes a penalty smaller")
}

// How long after its latest drop the penalty has faded to the lower threshold, or none if that's
// longer than any Duration.
fn Penalty.time_to_fade(self, policy: Policy) -> Duration? {
  if @points_at_drop <= policy.restore_at { return 0s }

  half_lives = (F64(@points_at_drop) / F64(policy.restore_at)).log2()
  Duration.from_float_seconds(half_lives * policy.half_life.float_seconds())
}

// How long after its latest drop a flapping link counts as steady again.
fn Penalty.hold(self, policy: Policy) -> Duration {
  claim result <= policy.max_hold

  min(@time_to_fade(policy) else policy.max_hold, policy.max_hold)
}

// When a flapping link will count as steady, if it doesn't drop again.
pub fn Penalty.steady_at(self, policy: Policy) -> Uptime { @dropped_at + @hold(policy) }

pub fn Penalty.is_flapping(self, policy: Policy, now: Uptime) -> Bool {
  // No penalty, however large, outlasts the limit.
  claim if result { now < @dropped_at + policy.max_hold }

  // Flapping ends as soon as the penalty has faded or the limit has passed, and no sooner.
  claim result
    == (@was_flapping
      and now < @dropped_at + policy.max_hold
      and not (@time_to_fade(policy) is some(time) and now >= @dropped_at + time))

  @was_flapping and now < @steady_at(policy)
}

pub fn Penalty.after_drop(self, policy: Policy, now: Uptime) -> Penalty {
  claim result.dropped_at == now
  claim result.points(policy, now) == @points(policy, now) + points_per_drop

  // A steady link only begins to flap at the upper threshold.
  claim if result.is_flapping(policy, now) and not @is_flapping(policy, now) {
    result.points(policy, now) >= policy.withhold_at
  }

  // A drop that reaches it, or that finds the link flapping, leaves it so until it's steady.
  claim every later: Uptime {
    result.is_flapping(policy, later)
      == (later < result.steady_at(policy)
        and (result.points_at_drop >= policy.withhold_at or @is_flapping(policy, now)))
  }

  points = @points(policy, now) + points_per_drop
  Penalty {
    dropped_at: now,
    points_at_drop: points,
    was_flapping: points >= policy.withhold_at or @is_flapping(policy, now),
  }
}

pub proof fn min_hold_changes_no_penalty(penalty: Penalty, policy: Policy, now: Uptime) {
  spec without = Policy { ..policy, min_hold: none }

  claim penalty.points(policy, now) == penalty.points(without, now)
  claim penalty.is_flapping(policy, now) == penalty.is_flapping(without, now)
  claim penalty.after_drop(policy, now) == penalty.after_drop(without, now)
}
