// Describes each link for the operator, with when a withheld one should return.
import json { Json }
import time
import unicode
import ./links { Link }
import ./penalty { Policy, Uptime, is_plausible }
import ./plan { is_owed_restore }
import ./ways_round { cuts_nobody_off, has_way_round }

pub table Use     | label: Str {
  in_use          | "in use"
  needed          | "flapping, but needed"
  withheld        | "withheld"
  changing        | "changing"
  withhold_failed | "withhold failed"
  restore_failed  | "restore failed"
}

// A silent link has no down, and every up has expired.
pub type Condition = up | down | silent

pub data Row {
  link: Text,
  state: Condition?,  // none until this run of the daemon has heard a report
  penalty: Int,
  use: Use,
  returns: Return?,
}

// When a link's restore falls due. It may then have to wait for other links' commands.
pub data Return { at: Moment, in_seconds: Int }

pub Row is Json { writes_null = true }

fn condition_of(link: Link, now: Uptime) -> Condition? {
  if link.heard is not :in_this_run { return none }
  if link.words.has_down() { return :down }
  if link.is_known_up(now) { :up } else { :silent }
}

fn use_of(mesh: [Link], at: Size, policy: Policy, now: Uptime) -> Use {
  match mesh[at].service {
    :in_use if mesh[at].penalty.is_flapping(policy, now) and not has_way_round(mesh, at, now) =>
      :needed
    :in_use => :in_use
    :withheld => :withheld
    :withholding | :unsure | :doubted(_) => :changing
    :failed(:withhold, _) => :withhold_failed
    :failed(:restore, _) => :restore_failed
  }
}

// When a withheld link's restore falls due, if it doesn't drop again.
fn restore_due_at(link: Link, policy: Policy, now: Uptime) -> Uptime {
  // Any drop moves `steady_at`, even if it doesn't make the link flap.
  flaps_until = if link.penalty.is_flapping(policy, now) {
    link.penalty.steady_at(policy)
  } else {
    now
  }

  hold_end = link.min_hold_end(policy) else return flaps_until

  // A withhold that has failed may yet work, unless the link is steady before it can be retried.
  if link.service is :failed(:withhold, retry_at) and flaps_until <= max(now, retry_at) {
    return flaps_until
  }

  max(flaps_until, hold_end)
}

// Times are rounded up, so that a link is never promised too early.
fn expected_return(link: Link, policy: Policy, now: Uptime, date: Moment) -> Return? {
  // A withhold may have taken effect even if it hasn't ended, or has failed.
  if link.service is not :withheld | :withholding | :failed(:withhold, _) { return none }

  // A link can be overdue while another's command is running.
  left = max(restore_due_at(link, policy, now) - now, 0s)
  exact = date + left
  Return {
    // The last Moment of all can't be rounded up.
    at: Moment.checked_from_seconds(exact.micros().ceil_div(1_000_000)) else exact,
    in_seconds: left.round_up(1s).seconds(),
  }
}

spec fn latest_return(link: Link, policy: Policy) -> Uptime {
  steady_at = link.penalty.steady_at(policy)
  min_hold = policy.min_hold else return steady_at
  waits_until = min(link.withheld_at + min_hold, link.penalty.dropped_at + policy.max_hold)
  if link.penalty.was_flapping { max(steady_at, waits_until) } else { waits_until }
}

spec fn has_plausible_times(link: Link, policy: Policy, now: Uptime, date: Moment) -> Bool {
  is_plausible(link.penalty.steady_at(policy))
    and is_plausible(latest_return(link, policy))
    and is_plausible(now)
    and is_plausible(date - Moment.epoch())
}

pub fn rows(mesh: [Link], policy: Policy, now: Uptime, date: Moment) -> List<Row> {
  claim result.size == mesh.size and every at, row in result {
    row.link == mesh[at].name
      and (row.returns is not none)
        == (mesh[at].service is :withheld | :withholding | :failed(:withhold, _))
  }

  // A link's state is the first of these that fits.
  claim every at, row in result {
    said = mesh[at].words.all
    if mesh[at].heard is not :in_this_run {
      row.state is none
    } else if said.any(word => word.state is :down) {
      row.state == :down
    } else if said.any(word => now < word.expires_at) {
      row.state == :up
    } else {
      row.state == :silent
    }
  }

  // From either of the times that a row gives, the planner owes its link a restore.
  claim every at, row in result {
    if row.returns is some(expected) and has_plausible_times(mesh[at], policy, now, date) {
      every later: Uptime {
        if later >= now + (expected.at - date) or later >= now + 1s * expected.in_seconds {
          is_owed_restore(mesh, at, policy, later)
        }
      }
    }
  }

  // A retry of its withhold can't put that off, if it starts in time and works.
  claim every at, row in result {
    link = mesh[at]
    if row.returns is some(expected)
        and has_plausible_times(link, policy, now, date)
        and link.service is :failed(:withhold, retry_at)
        and link.penalty.is_flapping(policy, max(now, retry_at)) {
      due_at = now + min(expected.at - date, 1s * expected.in_seconds)
      is_owed_restore(
        mesh.with_item_at(at, Link { ..link, service: :withheld }),
        at,
        policy,
        due_at,
      )
    }
  }

  // Unless it has lost its way round, the planner owes it none as much as a second sooner. The
  // retry of a withhold that has failed may yet put off one that isn't owed now.
  claim every at, row in result {
    if row.returns is some(expected) and has_plausible_times(mesh[at], policy, now, date) {
      every owed_at: Uptime {
        if (owed_at == now or (owed_at > now and mesh[at].service is not :failed(_, _)))
            and is_owed_restore(mesh, at, policy, owed_at)
            and cuts_nobody_off(mesh, at, owed_at) {
          left = owed_at - now
          expected.at - date < left + 1s and 1s * expected.in_seconds < left + 1s
        }
      }
    }
  }

  // Neither time is as much as a second later than it has to be if the withhold works.
  claim every at, row in result {
    if row.returns is some(expected) and has_plausible_times(mesh[at], policy, now, date) {
      left = max(latest_return(mesh[at], policy) - now, 0s)
      expected.at - date < left + 1s and 1s * expected.in_seconds < left + 1s
    }
  }

  List.filled_by(mesh.size, at => {
    link = mesh[at]
    Row {
      link: link.name,
      state: condition_of(link, now),
      penalty: link.penalty.points(policy, now),
      use: use_of(mesh, at, policy, now),
      returns: expected_return(link, policy, now, date),
    }
  })
}

fn Return.describe(self) -> Text {
  "{time.Timestamp.of(@at)} (in {@in_seconds / 60}m {(@in_seconds % 60).zero_pad(2)}s)"
}

pub fn as_table(status: [Row]) -> Text {
  var lines: List<List<Text>> = [["LINK", "STATE", "PENALTY", "USE", "RETURNS"]]
  for row in status {
    var cells: List<Text> = [
      row.link,
      row.state?.name else "unknown",
      "{row.penalty}",
      row.use.label,
    ]
    if row.returns is some(expected) { cells.push(expected.describe()) }
    lines.push(cells)
  }

  unicode.format_table(lines, [:left, :left, :right])
}
