// How a penalty grows and fades, whether or not the daemon is running.
import sim
import tasks
import server/scenarios { move_clock, power_loss, read_file, run_command, wait, write_file }
import ../clocks { Stamp }
import ../layout
import ../penalty { usual_policy }
import ../saved
import ./machine {
  boot_id_file, commands, flap, flap_at_once, report, report_all_up, ring_with_spur, row,
  start_daemon, with_farm, with_ring,
}
import ./trial { start_with_a_withheld }

with scenarios

test "each drop adds a penalty, which fades" {
  with_ring(() => {
    _ = start_daemon("--half-life 2h --stale-after 3h")
    report_all_up()
    flap("a", 2)
    expect row("a").penalty == 2000
    wait(2h)
    expect run_command("status --socket calm.sock").stdout == """
      LINK  STATE  PENALTY  USE     RETURNS
      a     up        1000  in use
      b     up           0  in use
      c     up           0  in use
      spur  up           0  in use

      """
  })
}

test "a drop that several monitors report at once counts once" {
  with_ring(() => {
    _ = start_daemon("--half-life 1000h")
    report("a", :up)
    _ = simulate(only: [], () => tasks.map_index(3, _ => report("a", :down)))
    expect row("a").penalty == 1000
  })
}

test "the operator's own thresholds are the ones that count" {
  with_ring(() => {
    _ = start_daemon("--withhold-at 1000 --restore-at 125 --half-life 1m")
    report_all_up()
    flap("a", 1)
    wait(179s)
    expect commands() == "withhold a"
    wait(1s)
    expect commands() == "withhold a, restore a"
  })
}

test "the worst link is back at the limit, even if the date is changed" {
  with_ring(() => {
    _ = start_with_a_withheld("--max-hold 2m")
    flap("a", 10)
    move_clock(each(-24h, 24h))
    wait(119s)
    expect commands() == ""
    wait(1s)
    expect commands() == "restore a"
  })
}

test "a penalty keeps fading while the daemon is away" {
  with_ring(() => {
    process = start_with_a_withheld().process
    report("a", :down)
    process.signal(each(:term, :kill))
    wait(15m - 1s)
    _ = start_daemon()

    // The way round may have dropped meanwhile, so it isn't relied on until it's heard from.
    expect row("a").penalty == 2000 and commands() == "restore a"
    report("a", :down)
    report_all_up()
    expect row("a").penalty == 2000 and commands() == "restore a, withhold a"
  })
}

test "a longer limit after a restart applies to past drops" {
  sim.set_max_delay(0ms)  // Only commands and saves take time.
  with_farm(() => {
    trial = start_with_a_withheld("--max-hold 1s")
    trial.expect_command("restore a", 1s)
    trial.wait_until(3s)
    trial.process.signal(:term)
    expect trial.process.wait_for_exit(1s) == 0

    _ = start_daemon()
    report_all_up()
    expect commands() == "withhold a" and (row("a").penalty - 2990).abs() <= 2
  })
}

test "the date only counts as time away across a reboot" {
  with_ring(() => {
    _ = start_with_a_withheld("--half-life 1000h")
    power_loss()
    has_rebooted = each(false, true)
    if has_rebooted { write_file(boot_id_file, "2") }
    move_clock(1000h)
    _ = start_daemon("--half-life 1000h")
    expect row("a").penalty == if has_rebooted { 1500 } else { 3000 }
  })
}

test "the time that a link has served is saved as it passes" {
  with_ring(() => {
    _ = start_with_a_withheld("--stale-after 1h")
    wait(6m)
    power_loss()
    snapshot =
      saved.Snapshot.decode(read_file("state/state.json") else "") else panic("it's damaged")
    expect snapshot.links["a"].ms_since_drop >= 5m
  })
}

// The penalty that the next run would give link a, on a machine that wakes up with no date. The
// simulated machine's time since the boot never starts again, so this does the run's reading.
fn penalty_after_power_cut() -> Int {
  power_loss()
  snapshot = saved.Snapshot.decode(read_file("state/state.json") else "") else panic("it's damaged")
  boot = Stamp { boot_id: "2", uptime: 0s, date: Moment.epoch() }
  snapshot.resume(layout.parse(ring_with_spur), boot).mesh[0].penalty.points(usual_policy, 0s)
}

test "a power cut doesn't bring back the penalty of drops that never counted as flapping" {
  with_ring(() => {
    _ = start_daemon()
    report_all_up()
    flap("a", 2)
    wait(4h)
    expect row("a").penalty == 0 and penalty_after_power_cut() == 0
  })
}

type Drops = Int where 1 <= it <= 30

test "whenever the power goes, a penalty loses at most five minutes of fading" (
  drops: Drops,
  quiet_minutes: u8,
  is_needed: Bool,
) {
  sim.set_max_delay(0ms)  // A checkpoint only has a second to spare.
  with_ring(() => {
    _ = start_daemon()
    report_all_up()
    if is_needed { report("b", :down) }
    flap_at_once("a", drops)
    wait(1m * Int(quiet_minutes))
    earlier = row("a").penalty
    wait(5m + 1s)
    expect penalty_after_power_cut() <= earlier
  })
}
