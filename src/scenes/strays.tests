// A withhold that outlives a kill. The model in src/router.tests plays a command whose withholds
// do.
import exec { Script }
import sim
import server/scenarios {
  HostProcess, process_with_pid, read_file, run_command, set_disk_fault, start_command, wait,
  write_file,
}
import ../router { Router, Routes, route_by_helper }
import ./machine {
  Tenths, all_rows, commands, flap, report, row, serve_command, start_daemon, two_to_the_farm,
  with_farm, with_machine, with_ring,
}
import ./trial { Trial, start_with_a_withheld }

with scenarios

test "a kill during a withhold gets one restore at once, and one after the old timeout" {
  with_ring(() => {
    Exec.register("route", Script { steps: [:sleep(1h)] }, ["withhold"])
    start_with_a_withheld("--timeout 5s").process.signal(:kill)
    process = start_daemon("--timeout 1s")
    wait(3500ms)
    expect commands() == "restore a"
    expect row("a").use is :changing and row("a").returns is none
    wait(500ms)
    expect commands() == "restore a, restore a" and row("a").use is :needed

    // That's the end of it.
    process.signal(:kill)
    _ = start_daemon()
    wait(1m)
    expect commands() == "restore a, restore a"
  })
}

// Kills the daemon half a second into a withhold of link a, and starts another with this layout.
// The trial's times count from that start, and its commands take no time.
fn restart_during_withhold(links: Str) -> Trial {
  sim.set_max_delay(0ms)  // Only commands and saves take time.
  Exec.register_once("route", Script { steps: [:sleep(2s)] }, ["withhold"])
  first = start_with_a_withheld("--timeout 3s")
  first.wait_until(500ms)
  first.process.signal(:kill)
  expect read_file("state/state.json")?.contains(`"strays":{"a":3000}`) == true

  write_file("layout", links)
  Trial { began: Clock.monotonic(), process: start_command("{serve_command} --timeout 3s") }
}

test "a link that has left the layout is restored just once, after its stray" {
  with_farm(() => {
    trial = restart_during_withhold("b hall farm")
    trial.wait_until(1s)
    expect all_rows().map(found => found.link) == ["b"]
    trial.expect_command("restore a", 3s)
    trial.wait_until(5s)
    trial.process.signal(:term)
    expect trial.process.wait_for_exit(1s) == 0

    _ = start_daemon()
    wait(1m)
    expect commands() == ""
  })
}

test "a link that's withheld again isn't restored when its stray's time ends" {
  with_farm(() => {
    trial = restart_during_withhold(two_to_the_farm)
    trial.expect_command("restore a", 0s)
    trial.wait_until(1s)
    report("b", :up)
    trial.expect_command("withhold a", 1s)
    trial.wait_until(4900ms)
    expect commands() == ""
    trial.process.signal(:term)
    expect trial.process.wait_for_exit(200ms) == 0 and commands() == "restore a"
  })
}

test "after a stray, a failed start repeats a restore that failed, but a stop doesn't" {
  with_farm(() => {
    Exec.register("route", Script { steps: [:sleep(1s)], code: 1 }, ["restore"])
    is_stopped = each(false, true)
    trial = restart_during_withhold(if is_stopped { two_to_the_farm } else { "c hall" })
    trial.expect_command("restore a", 0s)
    if is_stopped {
      trial.process.signal(:term)
      trial.expect_command("restore a", 1s)
    } else {
      trial.expect_command("restore a", 3s)
    }

    expect trial.process.wait_for_exit(1m) == 1 and commands() == ""
  })
}

type Side = a | b

// How the daemon is started again.
table Comeback | links: Str      | timeout: Duration {
  as_before    | two_to_the_farm | 3s
  less_patient | two_to_the_farm | 1s
  without_a    | "b hall farm"   | 3s
  failing      | "c hall"        | 3s
}

type Mishap = flap(Side) | pause(Tenths) | kill_command | restart(is_killed: Bool, Comeback)

type Mishaps = List<Mishap> where it.size <= 6

fn come_back(comeback: Comeback) -> HostProcess {
  write_file("layout", comeback.links)
  Router.set_withhold_time(comeback.timeout - 10ms)
  process = start_command("{serve_command} --timeout {comeback.timeout} --max-hold 20s")
  wait(200ms)
  process
}

fn suffer(edit process: HostProcess, mishap: Mishap) {
  match mishap {
    // A daemon that isn't there, or lacks the link, refuses these.
    :flap(side) => {
      for link in Side.all { _ = run_command("report --socket calm.sock {link.name} up") }
      for state in ["down", "up", "down", "up", "down", "up"] {
        _ = run_command("report --socket calm.sock {side.name} {state}")
      }
    }
    :pause(tenths) => wait(100ms * tenths)
    :kill_command => if Router.last_command() is some(pid) { process_with_pid(pid).signal(:kill) }
    :restart(is_killed, comeback) => {
      process.signal(if is_killed { :kill } else { :term })
      expect process.wait_for_exit(1m) is not none
      process = come_back(comeback)
    }
  }
}

// The mishaps begin while a is being withheld.
fn expect_no_harm_from(mishaps: [Mishap], is_disk_slow: Bool, is_stopped: Bool) {
  sim.set_max_delay(0ms)  // A withhold only has 10 ms to spare.
  with_machine(two_to_the_farm, route_by_helper, () => {
    var process = come_back(:as_before)
    if is_disk_slow { set_disk_fault(:slow(50ms)) }
    suffer(edit process, :flap(:a))
    wait(500ms)
    expect Router.is_any_withheld()

    for mishap in mishaps { suffer(edit process, mishap) }
    if is_stopped { process.signal(:term) }
    wait(1m)
    expect not Router.is_any_withheld()
  })
}

test "whatever is killed, no link is left withheld and the farm is never cut off" (
  mishaps: Mishaps,
  is_disk_slow: Bool,
  is_stopped: Bool,
) with Router = Routes() {
  expect_no_harm_from(mishaps, is_disk_slow, is_stopped)
}

// Drawn mishaps seldom come this close together.
test "a stray withhold does no harm, whatever comes just after the kill" with Router = Routes() {
  kill: Mishap = if each(true, false) { :kill_command } else { :restart(true, each(Comeback.all)) }
  next = each(Mishap.flap(:a), :flap(:b), :restart(true, :as_before), :restart(false, :as_before))
  expect_no_harm_from([kill, next], is_disk_slow: false, is_stopped: each(false, true))
}
