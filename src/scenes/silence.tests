// An up expires unless it's repeated, and then its link is silent.
import exec { Script }
import sim
import server/scenarios { move_clock, read_file, set_disk_fault, start_command, wait }
import ./machine {
  all_rows, commands, flap, has_about, report, report_all_up, row, start_daemon, with_farm,
  with_ring,
}
import ./trial { start_with_a_withheld }

with scenarios

test "an up lasts for five minutes by default" {
  with_ring(() => {
    _ = start_with_a_withheld()
    wait(5m - 2s)
    expect commands() == ""
    wait(2s)
    expect commands() == "restore a"
  })
}

test "a link that goes silent is no way round, whatever the date says" {
  sim.set_max_delay(0ms)  // Only commands and saves take time.
  with_farm(() => {
    _ = start_with_a_withheld("--stale-after 3s")
    move_clock(each(0h, -24h, 24h))
    wait(2650ms)
    expect commands() == ""
    wait(100ms)
    expect commands() == "restore a"

    wait(2s)
    expect all_rows().all(found => found.state == :silent) and row("a").use is :needed
    expect row("b").use is :in_use and row("b").penalty == 0
    report("b", :up)
    expect commands() == "restore a, withhold a"
    expect row("a").state == :silent and row("b").penalty == 0
  })
}

test "repeats write nothing, and a withheld link's own silence changes nothing" {
  with_farm(() => {
    process = start_with_a_withheld("--stale-after 3s").process
    returns_at = row("a").returns?.at else panic("a has no return time")
    written = (read_file("state/state.json"), process.stderr())
    for _ in 0..6 {
      wait(1s)
      report_all_up()
    }

    expect commands() == "" and (read_file("state/state.json"), process.stderr()) == written

    for _ in 0..6 {
      wait(1s)
      report("b", :up)
    }

    found = row("a")
    expect commands() == "" and found.state == :silent and found.use is :withheld
    expect found.returns is some(expected) and (expected.at - returns_at).abs() <= 1s
    report("a", :down)
    expect has_about("a", 4000)
  })
}

test "no withhold starts on a report that has expired while the daemon was saving" {
  with_farm(() => {
    _ = start_daemon("--stale-after 3s")
    flap("a", 4)
    set_disk_fault(:slow(each(100ms, 200ms, 300ms, 400ms, 500ms, 700ms, 1s)))
    expired_at = Clock.now() + 3s + 100ms
    _ = start_command("report --socket calm.sock b up")
    wait(expired_at - Clock.now())
    in_time = Exec.calls.count(call => call.has("withhold"))
    wait(1m)
    expect commands() == if in_time == 0 { "" } else { "withhold a, restore a" }
    expect row("a").use is :needed
  })
}

test "the log names a link each time that it goes silent, even while a command is running" {
  with_farm(() => {
    Exec.register("route", Script { steps: [:sleep(each(0s, 1h))] }, ["withhold"])
    process = start_with_a_withheld("--stale-after 3s --timeout 1h").process
    report("a", :down)
    for count in 1..=2 {
      wait(2s)
      expect process.stderr().count("silent") == count - 1
      wait(1500ms)
      expect process.stderr().count(`"b": silent`) == count
      wait(2m)
      expect process.stderr().count("silent") == count
      report("b", :up)
    }
  })
}
