import ./penalty { Penalty, usual_policy }
import ./samples { told }
import ./words { State }

const date = Moment.from_seconds(1_800_000_000)

fn flapping(name: Str, service: links.Service, state: State = :up) -> Link {
  penalty = Penalty { points_at_drop: 3000, was_flapping: true }
  told(Link { name, from: 0, to: 1, penalty, service }, state, 14m)
}

test "the table shows what has become of each link" {
  mesh = [
    told(Link { name: "steady", from: 0, to: 1 }, :up, 14m),
    Link { name: "untold", from: 0, to: 1, heard: :in_earlier_run },
    told(Link { name: "quiet", from: 0, to: 1 }, :up),
    flapping("gusty", :withheld),
    Link { ..flapping("spur", :in_use), to: 2 },
    flapping("slow", :unsure, :down),
    flapping("stuck", :failed(:restore, 0s)),
    flapping("going", :withholding),
    flapping("hung", :failed(:withhold, 0s)),
  ]
  expect as_table(rows(mesh, usual_policy, 15m - 500ms, date)) == """
    LINK    STATE    PENALTY  USE                   RETURNS
    steady  up             0  in use
    untold  unknown        0  in use
    quiet   silent         0  in use
    gusty   up          1501  withheld              2027-01-15T08:15:01Z (in 15m 01s)
    spur    up          1501  flapping, but needed
    slow    down        1501  changing
    stuck   up          1501  restore failed
    going   up          1501  changing              2027-01-15T08:15:01Z (in 15m 01s)
    hung    up          1501  withhold failed       2027-01-15T08:15:01Z (in 15m 01s)

    """
}

test "an overdue link is expected now" {
  expect rows([flapping("a", :withheld)], usual_policy, 31m, date)[0].returns
    == Return { at: date, in_seconds: 0 }
}

test "a hold that outlasts the calendar doesn't crash the daemon" {
  policy = Policy { ..usual_policy, half_life: 1h * 200_000_000, max_hold: 1h * 200_000_000 }
  expect as_table(rows([flapping("a", :withheld)], policy, 0s, date))
    .contains("(in 12000000000m 00s)")
}

test "a minimum that outlasts the calendar still ends at the limit" {
  (max_hold, minutes) = each((1h, 60), (1h * 200_000_000, 12_000_000_000))
  policy = Policy { ..usual_policy, max_hold, min_hold: 1h * 200_000_000 }
  link = Link { ..flapping("a", :withheld), withheld_at: 1s }
  expect as_table(rows([link], policy, 1m, date)).contains("(in {minutes - 1}m 00s)")
}

test "a failed withhold only allows for the minimum while it may be retried" {
  (retry_at, now, due_at) =
    each((30m - 1us, 29m, 40m), (30m, 29m, 30m), (29m, 29m, 40m), (29m, 30m, 30m))
  policy = Policy { ..usual_policy, min_hold: 40m }
  expect rows([flapping("a", :failed(:withhold, retry_at))], policy, now, date)[0].returns?.at
    == date + (due_at - now)
}
