// How `--min-hold` keeps a steady link out, and what cuts that short.
import exec { Script }
import sim
import server/scenarios { move_clock, run_command, set_disk_fault, wait }
import ./machine {
  commands, flap_at_once, has_about, report, report_all_up, row, start_daemon, two_to_the_farm,
  with_farm, with_layout,
}
import ./trial { Trial, start_with_a_withheld }

with scenarios

const eight_second_hold = "--half-life 2s --min-hold 8s"
const twelve_second_hold = "--half-life 4s --min-hold 12s"

// Only commands and saves take time here, so a test can say when each command starts.
fn with_punctual_farm(scene: fn()) {
  sim.set_max_delay(0ms)
  with_farm(scene)
}

// Link b hasn't been reported, so a has no way round.
fn start_with_a_needed(options: Str) -> Trial {
  process = start_daemon(options)
  report("a", :up)
  Trial.flap_a(process)
}

test "a steady link waits out the minimum after each new withhold, whatever the date says" {
  with_punctual_farm(() => {
    trial = start_with_a_withheld(eight_second_hold)
    trial.expect_returns(8s)
    expect run_command("status --socket calm.sock").stdout.contains("(in 0m 08s)")
    move_clock(each(0h, -24h, 24h))
    trial.wait_until(6s)
    trial.expect_returns(8s)
    expect row("a").use is :withheld and (row("a").penalty - 375).abs() <= 5
    trial.expect_command("restore a", 8s)
    expect row("a").use is :in_use and row("a").returns is none

    trial.wait_until(10s)
    flap_at_once("a")
    trial.expect_command("withhold a", 10s)
    trial.expect_command("restore a", 18s)
  })
}

test "a link that's still flapping after the minimum stays out until it's steady" {
  with_punctual_farm(() => {
    trial = start_with_a_withheld("--half-life 2s {each("--min-hold 2s", "")}")
    trial.expect_returns(4s)
    trial.expect_command("restore a", 4s)
  })
}

test "the minimum counts from the withhold, but ends at the limit after the last drop" {
  with_punctual_farm(() => {
    (options, back_at) = each(
      ("--min-hold 8s", 11s),
      ("", 4s),
      ("--min-hold 8s --max-hold 9s", 9s),
      ("--min-hold 8s --max-hold 5s", 5s),
    )
    trial = start_with_a_needed("--half-life 2s {options}")
    expect row("a").use is :needed
    trial.wait_until(3s)
    report("b", :up)
    trial.expect_command("withhold a", 3s)
    trial.expect_returns(back_at)
    trial.expect_command("restore a", back_at)
  })
}

test "drops during the wait only make it longer if the link flaps again" {
  with_punctual_farm(() => {
    (drops, back_at) = each((1, 8s), (2, 8s), (3, 10340ms))
    trial = start_with_a_withheld(eight_second_hold)
    trial.wait_until(6s)
    flap_at_once("a", drops)
    expect has_about("a", 375 + 1000 * drops)
    trial.expect_returns(back_at)
    trial.expect_command("restore a", back_at)
  })
}

test "a drop during the wait puts off the limit" {
  with_punctual_farm(() => {
    trial = start_with_a_withheld("{eight_second_hold} --max-hold 6s")
    trial.expect_returns(6s)
    trial.wait_until(5s)
    flap_at_once("a", 1)
    trial.expect_returns(8s)
    trial.expect_command("restore a", 8s)
  })
}

test "a withhold's retry doesn't start the count again" {
  with_punctual_farm(() => {
    Exec.register_once("route", Script { code: 1 }, ["withhold"])
    trial = start_with_a_withheld(twelve_second_hold)
    expect row("a").use is :withhold_failed
    trial.expect_returns(12s)
    trial.expect_command("withhold a", 5s)
    trial.expect_returns(12s)
    trial.expect_command("restore a", 12s)
  })
}

test "a link whose withholds all fail is restored as soon as it's steady" {
  with_punctual_farm(() => {
    Exec.register("route", Script { code: 1 }, ["withhold"])
    trial = start_with_a_withheld(twelve_second_hold)
    trial.expect_command("withhold a", 5s)
    trial.expect_returns(8s)  // The next retry would come too late.
    trial.expect_command("restore a", 8s)
    wait(1m)
    expect commands() == ""
  })
}

test "a link that turns steady during its withhold only waits if that works" {
  with_punctual_farm(() => {
    (code, back_at) = each((0, 8s), (1, 6s))
    Exec.register("route", Script { steps: [:sleep(6s)], code }, ["withhold"])
    trial = start_with_a_withheld(eight_second_hold)
    expect row("a").use is :changing
    trial.expect_returns(8s)
    trial.expect_command("restore a", back_at)
  })
}

test "a withhold that couldn't be saved doesn't start the count" {
  with_punctual_farm(() => {
    trial = start_with_a_needed(twelve_second_hold)
    set_disk_fault(:full)
    expect run_command("report --socket calm.sock b up").exit_code == 1
    trial.wait_until(1s)
    set_disk_fault(:ok)
    trial.expect_command("withhold a", 5s)
    trial.expect_command("restore a", 17s)
  })
}

test "the wait ends as soon as the way round goes down or silent" {
  with_punctual_farm(() => {
    is_silent = each(false, true)
    trial =
      start_with_a_withheld("{eight_second_hold} --stale-after {if is_silent { 5s } else { 5m }}")
    if not is_silent {
      trial.wait_until(5s)
      report("b", :down)
    }

    trial.expect_command("restore a", 5s)

    // It's steady by now, so it isn't withheld for the rest of the time.
    report("b", :up)
    wait(1m)
    expect commands() == ""
  })
}

test "a link that was lent back starts a new count, even if its restore failed" {
  with_punctual_farm(() => {
    trial = start_with_a_withheld(eight_second_hold)
    Exec.register_once("route", Script { code: each(0, 1) }, ["restore"])
    trial.wait_until(1s)
    report("b", :down)
    trial.expect_command("restore a", 1s)
    trial.wait_until(2s)
    report("b", :up)
    trial.expect_command("withhold a", 2s)
    trial.expect_command("restore a", 10s)
  })
}

test "the wait doesn't hold up a stop, or outlast a restart" {
  with_punctual_farm(() => {
    trial = start_with_a_withheld(eight_second_hold)
    trial.wait_until(1s)
    is_killed = each(false, true)
    trial.process.signal(if is_killed { :kill } else { :term })
    if not is_killed {
      trial.expect_command("restore a", 1s)
      expect trial.process.exit_code() == 0
    }

    trial.wait_until(5s)
    _ = start_daemon(eight_second_hold)
    report_all_up()
    expect row("a").use is :in_use
    wait(1m)
    expect commands() == if is_killed { "restore a" } else { "" }
  })
}

test "a restore that's waiting for another command stays due, unless its link flaps again" {
  sim.set_max_delay(0ms)  // Only commands and saves take time.
  with_layout("{two_to_the_farm}c hall farm", () => {
    Exec.register("route", Script { steps: [:sleep(3s)] }, ["withhold", "c"])
    trial = start_with_a_withheld("--half-life 2s {each("", "--min-hold 2s")}")
    trial.wait_until(3s)
    flap_at_once("c")
    trial.expect_command("withhold c", 3s)
    trial.wait_until(4500ms)
    expect row("a").returns?.in_seconds == 0

    if each(true, false) {
      flap_at_once("a", 1)
      expect has_about("a", 1630) and row("a").returns?.in_seconds == 0
      trial.expect_command("restore a", 6s)
    } else {
      flap_at_once("a")
      expect has_about("a", 3630)
      trial.expect_returns(9050ms)
      trial.expect_command("restore c", 7s)
      trial.expect_command("restore a", 9050ms)
    }
  })
}

test "a drop puts off a restore that only the limit had made due" {
  sim.set_max_delay(0ms)  // Only commands and saves take time.
  with_layout("{two_to_the_farm}c hall farm", () => {
    Exec.register("route", Script { steps: [:sleep(3s)] }, ["withhold", "c"])
    trial = start_with_a_withheld("--half-life 2s --min-hold 20s --max-hold 5s")
    trial.wait_until(4s)
    flap_at_once("c")
    trial.expect_command("withhold c", 4s)
    trial.wait_until(5500ms)
    expect row("a").returns?.in_seconds == 0

    flap_at_once("a", 1)
    expect has_about("a", 1445) and row("a").returns?.in_seconds == 5
    trial.expect_command("restore c", 9s)
    trial.expect_command("restore a", 10500ms)
  })
}
