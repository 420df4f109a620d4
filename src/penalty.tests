fn after_drops(times: [Uptime], policy: Policy = usual_policy) -> Penalty {
  var penalty = Penalty {}
  for time in times { penalty = penalty.after_drop(policy, time) }
  penalty
}

test "a penalty halves in each half-life" {
  penalty = after_drops([0s])
  expect [0s, 15m, 30m, 24h, forever].map(now => penalty.points(usual_policy, now))
    == [1000, 500, 250, 0, 0]
}

test "three quick drops are flapping, but two aren't, and nor are many slow ones" {
  expect after_drops([0s, 1m, 2m]).is_flapping(usual_policy, 2m)
  expect not after_drops([0s, 0s]).is_flapping(usual_policy, 0s)
  expect not after_drops([0m, 15m, 30m, 45m, 60m, 75m]).is_flapping(usual_policy, 75m)
}

test "a link is steady again once its penalty has faded to the lower threshold" {
  penalty = after_drops([0s, 0s, 0s])
  expect penalty.steady_at(usual_policy) == 30m and penalty.points(usual_policy, 30m) == 750
  expect penalty.is_flapping(usual_policy, 30m - 1ms)
  expect not penalty.is_flapping(usual_policy, 30m)
}

test "between the thresholds, a drop prolongs flapping but doesn't begin it" {
  expect after_drops([0s, 0s, 0s, 29m]).is_flapping(usual_policy, 40m)
  expect not after_drops([0s, 0s, 0s, 31m]).is_flapping(usual_policy, 31m)
}

test "flapping begins exactly at the upper threshold" {
  withhold_at = each(1999, 2000, 2001)
  policy = Policy { ..usual_policy, withhold_at, restore_at: withhold_at - 1 }
  expect after_drops([0s, 0s], policy).is_flapping(policy, 0s) == (withhold_at <= 2000)
}

type Positive = u32 where it >= 1

// The prover can't follow `pow` and `log2`, so this is what checks that the two agree.
test "under any policy, flapping ends at the lower threshold" (
  restore_at: Positive,
  excess: Positive,
  half_life_ms: Positive,
  dropped_at_ms: i32,
) {
  half_life = Duration.from_ms(half_life_ms)
  policy = Policy {
    ..usual_policy,
    half_life,
    withhold_at: Int(restore_at) + 1,
    restore_at,
    max_hold: forever,
  }

  penalty = Penalty {
    dropped_at: Duration.from_ms(dropped_at_ms),
    points_at_drop: Int(restore_at) + excess,
    was_flapping: true,
  }

  steady_at = penalty.steady_at(policy)
  expect penalty.points(policy, steady_at - 1us) >= restore_at
  expect penalty.points(policy, steady_at + 1us) <= restore_at
}

test "the limit ends a hold that fading wouldn't" {
  policy = Policy { ..usual_policy, half_life: each(15m, forever) }
  expect after_drops(List.filled(10_000, 5m), policy).steady_at(policy) == 65m
}

test "a penalty never grows without a drop" (points: u32, first: u32, later: u32) {
  penalty = Penalty { points_at_drop: points }
  now = Duration.from_ms(first)
  expect penalty.points(usual_policy, now + Duration.from_ms(later))
    <= penalty.points(usual_policy, now)
}

test "a penalty is the sum of what's left of each drop" (gaps: List<u8>) {
  var times = List<Uptime>(), now = 0s
  for gap in gaps {
    now += Duration.from_seconds(gap)
    times.push(now)
  }

  var exact = 0.0
  for time in times {
    exact += 1000.0 / F64(2.0).pow((now - time).float_seconds() / 900.0)
  }

  // Each drop rounds to a whole point.
  expect (F64(after_drops(times).points(usual_policy, now)) - exact).abs() <= F64(gaps.size) / 2.0
}
