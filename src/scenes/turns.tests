// Commands run one at a time, so restores take turns, and those that keep failing give way.
import exec { Script }
import sim
import server/scenarios { wait, write_file }
import ./machine {
  commands, converse, flap, flap_lines, forget_commands, report, report_all_up, ring_with_spur, row,
  start_daemon, with_layout, with_ring,
}
import ./trial { start_with_a_withheld }

with scenarios

// Eleven links join two places, and all but the last are withheld together.
fn start_with_ten_withheld(options: Str) {
  names = List.filled_by(11, number => "link{number}")
  write_file("layout", names.map(name => "{name} hall farm\n").join(""))
  _ = start_daemon(options)
  gusts = names[..10].map(name => flap_lines(name))
  _ = converse([names.map(name => "{name} up\n").join(""), gusts.join("")])
  expect commands().count("withhold") == 10
}

test "links that fall due together take turns from the time that the status gave" {
  sim.set_max_delay(0ms)  // Only commands and saves take time.
  with_ring(() => {
    Exec.register("route", Script { steps: [:sleep(1s)] }, ["restore"])
    start_with_ten_withheld("--max-hold 3s")
    expect row("link9").returns?.in_seconds == 3
    wait(2700ms)
    for count in 0..=10 {
      expect commands().count("restore") == count
      wait(900ms)
    }

    for number in 0..10 { expect row("link{number}").use is :in_use }
  })
}

test "restores that always hang each delay another link's just once" {
  sim.set_max_delay(0ms)  // Only commands and saves take time.
  with_ring(() => {
    stuck = Script { steps: [:sleep(24h)], ignores_signals: true }
    for number in 0..9 { Exec.register("route", stuck, ["restore", "link{number}"]) }
    start_with_ten_withheld("--max-hold 3s --timeout 2s")
    wait(3s + (2s + 1s) * 9)  // the limit, and then each stuck restore's timeout and grace
    expect commands().count("restore link9") == 1 and row("link9").use is :in_use
  })
}

test "a link that somebody needs goes before those whose time is up" {
  with_layout("x hall hill\ny hall hill\nspare mill farm\n{ring_with_spur}", () => {
    Exec.register("route", Script { steps: [:sleep(1s)] }, ["restore"])
    _ = start_with_a_withheld("--max-hold 3s")
    for link in ["x", "y"] { flap(link) }
    flap("spare", 4)
    wait(3s)
    report("spur", :down)
    wait(4s)
    expect commands().ends_with("withhold spare, restore a, restore spare, restore x, restore y")
  })
}

// Restarts the daemon with spare links to the farm that it has to restore, by these scripts, and
// with a withheld link that has left the layout.
fn restart_with_spares(restores: [Script]) {
  spares = List.filled_by(restores.size, number => "spare{number}")
  kept = ring_with_spur + spares.map(name => "{name} mill farm\n").join("")
  write_file("layout", "{kept}gone mill farm")
  process = start_daemon()
  report_all_up()
  for link in spares + ["gone"] { flap(link) }
  expect commands().count("withhold") == spares.size + 1
  process.signal(:kill)

  write_file("layout", kept)
  for at, script in restores { Exec.register("route", script, ["restore", spares[at]]) }
  forget_commands()
  _ = start_daemon("--stale-after 1h")
  for link in ["a", "b", "c"] { report(link, :up) }
}

test "two restores that always hang don't keep a flapping link in use" {
  with_ring(() => {
    stuck = Script { steps: [:sleep(24h)] }
    restart_with_spares([stuck, stuck])
    flap("a")
    wait(1m)
    expect row("a").use is :withheld and commands().contains("restore gone")
  })
}

test "a withhold that always hangs only goes ahead of each retry once" {
  with_ring(() => {
    stuck = Script { steps: [:sleep(24h)] }
    restart_with_spares([stuck, stuck])
    Exec.register("route", stuck, ["withhold"])
    flap("a")
    wait(75s)
    retries = "restore spare0, restore spare1"
    expect commands() == "{retries}, restore gone, {retries}, withhold a, {retries}, withhold a"
  })
}

// Checks that the command has been started, and that no other went ahead of it twice since the
// daemon had started `start_count` of them.
fn expect_turn_for(command: Str, start_count: Int) {
  started = commands().split(',').map(line => line.trim())
  at = started.find(command) else panic("{command} never got its turn")
  ahead = started[min(start_count, at)..at]
  for line in ahead { expect ahead.count(other => other == line) == 1 }
}

type Seconds = Int where 0 <= it <= 12
type Failures = List<Seconds> where it.size <= 8  // how long each link's restore takes to fail

test "however restores fail, each only goes ahead of other work once" (
  failures: Failures,
  seconds_to_gust: u8,
) {
  with_ring(() => {
    restart_with_spares(failures.map(seconds => Script { steps: [:sleep(1s * seconds)], code: 1 }))
    wait(2m + 1s * Int(seconds_to_gust))
    expect_turn_for("restore gone", 0)

    flap("a")
    start_count = Exec.calls.count(call => call[0] == "route")
    wait(2m)
    expect_turn_for("withhold a", start_count)
  })
}
