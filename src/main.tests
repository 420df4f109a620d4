// These tests run the real daemon and its clients on a simulated machine.
import exec { Script }
import sim
import server/scenarios {
  CommandResult, main_host, move_clock, power_loss, read_file, remove_file, run_command,
  set_disk_fault, start_command, wait, write_file,
}
import ./clocks { Stamp }
import ./saved
import ./village { Temper }
import ./scenes/machine {
  Tenths, all_rows, blank_state, boot_id_file, commands, converse, flap, flap_at_once, flap_lines,
  forget_commands, report, report_all_up, ring_with_spur, row, serve_command, start_daemon,
  with_layout, with_ring,
}
import ./scenes/trial { start_with_a_withheld }

with scenarios

test "each drop adds a penalty, which fades" {
  with_ring(() => {
    _ = start_daemon("--half-life 2h --stale-after 3h")
    report_all_up()
    flap("a", 2)
    expect row("a").penalty == 2000
    wait(2h)
    expect run_command("status --socket calm.sock").stdout == """
      LINK  STATE  PENALTY  USE     RETURNS
      a     up        1000  in use
      b     up           0  in use
      c     up           0  in use
      spur  up           0  in use

      """
  })
}

test "a drop that several monitors report at once counts once" {
  with_ring(() => {
    _ = start_daemon("--half-life 1000h")
    report("a", :up)
    _ = simulate(only: [], () => tasks.map_index(3, _ => report("a", :down)))
    expect row("a").penalty == 1000
  })
}

test "mistakes are explained" {
  with_ring(() => {
    expect run_command("status --socket calm.sock") == CommandResult {
      exit_code: 1,
      stderr: "calm: can't reach the daemon: \"./calm.sock\": refused\n",
    }

    for option in ["--restore-at 0", "--half-life 0s", "--max-hold 0s", "--stale-after 0s"] {
      expect run_command("{serve_command} {option}").exit_code == 2
    }

    for option in ["--restore-at 2500", "--withhold-at 749"] {
      expect run_command("{serve_command} {option}") == CommandResult {
        exit_code: 2,
        stderr: "calm: --restore-at has to be below --withhold-at (see --help)\n",
      }
    }

    process = start_daemon()
    expect run_command("report --socket calm.sock a sideways").exit_code == 2
    expect run_command("report --socket calm.sock z up")
      == CommandResult { exit_code: 1, stderr: "calm: the layout has no such link\n" }
    expect run_command("report --socket calm.sock 'a down\nb' up")
      == CommandResult { exit_code: 1, stderr: "calm: a link's name is one word\n" }
    process.signal(:term)
    expect process.wait_for_exit(1s) == 0

    write_file("layout", "a hall hall")
    expect run_command(serve_command) == CommandResult {
      exit_code: 1,
      stderr: "calm: line 1 of the layout: a link has to join two different places\n",
    }
  })
}

test "a flapping link is withheld, and returns when the status said" {
  with_ring(() => {
    _ = start_with_a_withheld("--half-life 1m")
    flap("spur")
    expect row("a").use is :withheld and row("spur").use is :needed
    expect row("a").returns?.in_seconds == 120
    wait(119s)
    expect commands() == ""
    wait(900ms)
    expect commands() == "restore a"
  })
}

test "a link whose withhold is running or has failed shows when it returns" {
  with_ring(() => {
    Exec.register("route", Script { steps: [:sleep(24h)] }, ["withhold"])
    _ = start_daemon("--timeout 1s")
    report_all_up()
    flap_at_once("a")
    returns_at = row("a").returns?.at else panic("a has no return time")
    expect (returns_at - Clock.now() - 30m).abs() <= 1s

    var uses = Set<status.Use>()
    for _ in 0..40 {
      wait(250ms)
      found = row("a")
      uses.add(found.use)
      expect found.returns is some(expected) and (expected.at - returns_at).abs() <= 1s
      expect row("b").returns is none
    }

    expect uses == Set.of([status.Use.changing, :withhold_failed])
  })
}

test "the operator's own thresholds are the ones that count" {
  with_ring(() => {
    _ = start_daemon("--withhold-at 1000 --restore-at 125 --half-life 1m")
    report_all_up()
    flap("a", 1)
    wait(179s)
    expect commands() == "withhold a"
    wait(1s)
    expect commands() == "withhold a, restore a"
  })
}

test "the worst link is back at the limit, even if the date is changed" {
  with_ring(() => {
    _ = start_with_a_withheld("--max-hold 2m")
    flap("a", 10)
    move_clock(each(-24h, 24h))
    wait(119s)
    expect commands() == ""
    wait(1s)
    expect commands() == "restore a"
  })
}

// Eleven links join two places, and all but the last are withheld together.
fn start_with_ten_withheld(options: Str) {
  names = List.filled_by(11, number => "link{number}")
  write_file("layout", names.map(name => "{name} hall farm\n").join(""))
  _ = start_daemon(options)
  gusts = names[..10].map(name => flap_lines(name))
  _ = converse([names.map(name => "{name} up\n").join(""), gusts.join("")])
  expect commands().count("withhold") == 10
}

test "links that fall due together take turns from the time that the status gave" {
  sim.set_max_delay(0ms)  // Only commands and saves take time.
  with_ring(() => {
    Exec.register("route", Script { steps: [:sleep(1s)] }, ["restore"])
    start_with_ten_withheld("--max-hold 3s")
    expect row("link9").returns?.in_seconds == 3
    wait(2700ms)
    for count in 0..=10 {
      expect commands().count("restore") == count
      wait(900ms)
    }

    for number in 0..10 { expect row("link{number}").use is :in_use }
  })
}

test "restores that always hang each delay another link's just once" {
  sim.set_max_delay(0ms)  // Only commands and saves take time.
  with_ring(() => {
    stuck = Script { steps: [:sleep(24h)], ignores_signals: true }
    for number in 0..9 { Exec.register("route", stuck, ["restore", "link{number}"]) }
    start_with_ten_withheld("--max-hold 3s --timeout 2s")
    wait(3s + (2s + 1s) * 9)  // the limit, and then each stuck restore's timeout and grace
    expect commands().count("restore link9") == 1 and row("link9").use is :in_use
  })
}

test "a link that somebody needs goes before those whose time is up" {
  with_layout("x hall hill\ny hall hill\nspare mill farm\n{ring_with_spur}", () => {
    Exec.register("route", Script { steps: [:sleep(1s)] }, ["restore"])
    _ = start_with_a_withheld("--max-hold 3s")
    for link in ["x", "y"] { flap(link) }
    flap("spare", 4)
    wait(3s)
    report("spur", :down)
    wait(4s)
    expect commands().ends_with("withhold spare, restore a, restore spare, restore x, restore y")
  })
}

test "a withheld link is lent back while its detour is down" {
  with_ring(() => {
    _ = start_with_a_withheld()
    report("b", :down)
    expect commands() == "restore a"
    report("b", :up)
    expect commands() == "restore a, withhold a"
  })
}

test "a detour that drops during a slow withhold is heard, and undoes it" {
  with_ring(() => {
    Exec.register("route", Script { steps: [:sleep(3s)] }, ["withhold"])
    _ = start_with_a_withheld()
    report("b", :down)
    expect row("a").use is :changing and commands() == ""
    wait(3s)
    expect commands() == "restore a"
  })
}

test "when a whole ring flaps at once, just one link ends up withheld" {
  with_ring(() => {
    _ = start_daemon()
    report_all_up()
    ring: List<Text> = ["a", "b", "c"]
    _ = simulate(only: [], () => tasks.map(ring, link => flap(link)))
    wait(5s)
    expect ring.map(link => "{row(link).use.name}").sorted() == ["needed", "needed", "withheld"]
  })
}

test "a restore that fails, hangs or can't start is tried again" {
  with_ring(() => {
    _ = start_with_a_withheld("--timeout 1s")
    stuck = Script { steps: [:sleep(24h)], ignores_signals: true }
    Exec.register_once("route", each(Script { code: 1 }, stuck, Script { runnable: false }))
    report("b", :down)
    wait(3s)
    expect row("a").use is :restore_failed
    wait(5s)
    expect commands() == "restore a, restore a" and row("a").use is :needed
  })
}

test "the end of a command's output is logged if it fails, and otherwise printed" {
  sim.set_max_delay(0ms)  // Output that has to wait is lost.
  with_ring(() => {
    process = start_with_a_withheld().process
    filler = "x".repeat(each(0, 4090, 200_000))
    code = each(0, 1)
    Exec.register("route", Script { steps: [:stdout("{filler}one\n"), :stderr("two\n")], code })
    report("b", :down)
    wait(1s)

    kept = filler.last_bytes(4096 - 8)
    if code == 0 {
      expect process.stdout() == "{kept}one\ntwo\n" and not process.stderr().contains("two")
    } else {
      expect process.stdout() == ""
      label = "\"a\": restore printed:"
      expect process.stderr().ends_with("{label} {kept}one\n{label} two\n")
    }
  })
}

test "a command still runs if there's nothing to take its output" {
  with_ring(() => {
    _ = start_with_a_withheld()
    Exec.register("/proc/self/exe", Script { runnable: false })
    Exec.register("route", Script { steps: [:stdout("x".repeat(200_000))] })
    report("b", :down)
    expect commands() == "restore a" and row("a").use is :needed
  })
}

test "a daemon that's told to stop restores its links, or says that it couldn't" {
  with_ring(() => {
    Exec.register("route", Script { steps: [:sleep(each(0s, 3s))] }, ["withhold"])
    code = each(0, 1)
    Exec.register("route", Script { code }, ["restore"])
    process = start_with_a_withheld().process
    process.signal(each(:term, :int, :hup))
    expect process.wait_for_exit(5s) == code
    expect commands() == "restore a"
  })
}

test "a penalty keeps fading while the daemon is away" {
  with_ring(() => {
    process = start_with_a_withheld().process
    report("a", :down)
    process.signal(each(:term, :kill))
    wait(15m - 1s)
    _ = start_daemon()

    // The detour may have dropped meanwhile, so it isn't relied on until it's heard from.
    expect row("a").penalty == 2000 and commands() == "restore a"
    report("a", :down)
    report_all_up()
    expect row("a").penalty == 2000 and commands() == "restore a, withhold a"
  })
}

test "the date only counts as time away across a reboot" {
  with_ring(() => {
    _ = start_with_a_withheld("--half-life 1000h")
    power_loss()
    has_rebooted = each(false, true)
    if has_rebooted { write_file(boot_id_file, "2") }
    move_clock(1000h)
    _ = start_daemon("--half-life 1000h")
    expect row("a").penalty == if has_rebooted { 1500 } else { 3000 }
  })
}

test "the time that a link has served is saved as it passes" {
  with_ring(() => {
    _ = start_with_a_withheld("--stale-after 1h")
    wait(6m)
    power_loss()
    snapshot =
      saved.Snapshot.decode(read_file("state/state.json") else "") else panic("it's damaged")
    expect snapshot.links["a"].ms_since_drop >= 5m
  })
}

// The penalty that the next run would give link a, on a machine that wakes up with no date. The
// simulated machine's time since the boot never starts again, so this does the run's reading.
fn penalty_after_power_cut() -> Int {
  power_loss()
  snapshot = saved.Snapshot.decode(read_file("state/state.json") else "") else panic("it's damaged")
  boot = Stamp { boot_id: "2", uptime: 0s, date: Moment.epoch() }
  snapshot.resume(layout.parse(ring_with_spur), boot)[0].penalty.points(usual_policy, 0s)
}

test "a power cut doesn't bring back the penalty of drops that never counted as flapping" {
  with_ring(() => {
    _ = start_daemon()
    report_all_up()
    flap("a", 2)
    wait(4h)
    expect row("a").penalty == 0 and penalty_after_power_cut() == 0
  })
}

type Drops = Int where 1 <= it <= 30

test "whenever the power goes, a penalty loses at most five minutes of fading" (
  drops: Drops,
  quiet_minutes: u8,
  is_needed: Bool,
) {
  sim.set_max_delay(0ms)  // A checkpoint only has a second to spare.
  with_ring(() => {
    _ = start_daemon()
    report_all_up()
    if is_needed { report("b", :down) }
    flap_at_once("a", drops)
    wait(1m * Int(quiet_minutes))
    earlier = row("a").penalty
    wait(5m + 1s)
    expect penalty_after_power_cut() <= earlier
  })
}

test "whatever fails, no link is left withheld and no acknowledged drop is lost" {
  with_ring(() => {
    _ = start_daemon("--half-life 10000h")
    report_all_up()
    flap("a", 2)
    answer = simulate(() => {
      third_drop = run_command("report --socket calm.sock a down")
      wait(1s)
      third_drop
    })

    power_loss()
    _ = start_daemon("--half-life 10000h")
    expect commands() == "" or commands().ends_with("restore a")
    expect row("a").penalty == 3000 or (answer.exit_code != 0 and row("a").penalty == 2000)
  })
}

test "with a full disk, links are restored but not withheld" {
  with_ring(() => {
    _ = start_with_a_withheld()
    set_disk_fault(:full)
    for state in ["down", "up"] {
      expect run_command("report --socket calm.sock b {state}") == CommandResult {
        exit_code: 1,
        stderr: "calm: the report was taken, but couldn't be saved\n",
      }

      expect commands() == "restore a"
    }

    set_disk_fault(:ok)
    wait(5s)
    expect commands() == "restore a, withhold a"
    report("b", :up)
  })
}

test "a failed save is tried again without being prompted" {
  with_ring(() => {
    _ = start_daemon("--half-life 10000h")
    report("a", :up)
    set_disk_fault(:full)
    expect run_command("report --socket calm.sock a down").exit_code == 1
    wait(3s)
    set_disk_fault(:ok)
    wait(3s)
    power_loss()
    _ = start_daemon("--half-life 10000h")
    expect row("a").penalty == 1000
  })
}

test "a damaged state file is set aside, and every link is restored" {
  with_ring(() => {
    start_with_a_withheld().process.signal(:kill)
    write_file("state/state.json", "garbage")
    _ = start_daemon()
    expect commands() == "restore a, restore b, restore c, restore spur"
    expect read_file("state/damaged.json") == "garbage"
  })
}

test "a start with no saved state restores every link once, and reports no damage" {
  with_ring(() => {
    start_with_a_withheld().process.signal(:kill)
    remove_file("state/state.json")
    process = start_daemon()
    restored = "restore a, restore b, restore c, restore spur"
    expect commands() == restored
    expect all_rows().all(found => found.use is :in_use and found.penalty == 0)
    expect read_file("state/damaged.json") is none and not process.stderr().contains("damaged")

    process.signal(:term)
    expect process.wait_for_exit(1s) == 0
    _ = start_daemon()
    expect commands() == restored
  })
}

test "a withheld link that leaves the layout is tried at each start until it's restored" {
  with_ring(() => {
    start_with_a_withheld().process.signal(:kill)
    write_file("layout", "b hill mill")
    Exec.register_once("route", Script { code: 1 })
    for _ in 0..3 { start_daemon().signal(:kill) }
    expect commands() == "restore a, restore a"
  })
}

// Kills a daemon that's withholding a, x and y, and leaves it a layout without x and y, whose
// restores hang.
fn abandon_two_links() {
  write_file("layout", "x hall mill\ny hall mill\n{ring_with_spur}")
  process = start_with_a_withheld().process
  for link in ["x", "y"] {
    flap(link)
    Exec.register("route", Script { steps: [:sleep(24h)] }, ["restore", link])
  }

  expect commands() == "withhold x, withhold y"
  process.signal(:kill)
  write_file("layout", ring_with_spur)
  forget_commands()
}

test "links that have left the layout hold up neither a needed restore nor the callers" {
  with_ring(() => {
    abandon_two_links()
    _ = start_daemon("--timeout 2s")
    expect commands() == "restore a, restore x"
    expect row("a").use is :needed and commands() == "restore a, restore x"
    wait(1m)
    expect commands() == "restore a, restore x, restore y"
  })
}

test "even a retry goes before a link that has left the layout" {
  with_ring(() => {
    abandon_two_links()
    Exec.register_once("route", Script { code: 1 }, ["restore", "a"])
    _ = start_daemon()
    wait(1m)
    expect commands() == "restore a, restore x, restore a, restore y"
  })
}

test "links that have left the layout outlast a stop or a kill during their restores" {
  with_ring(() => {
    abandon_two_links()
    process = start_daemon("--timeout 2s")
    is_killed = each(false, true)
    process.signal(if is_killed { :kill } else { :term })
    wait(5s)
    expect commands() == "restore a, restore x{if is_killed { "" } else { ", restore y" }}"
    expect is_killed or process.exit_code() == 0

    forget_commands()
    _ = start_daemon("--timeout 2s")
    wait(5s)
    expect commands() == "restore x, restore y"
  })
}

// Restarts the daemon with spare links to the farm that it has to restore, by these scripts, and
// with a withheld link that has left the layout.
fn restart_with_spares(restores: [Script]) {
  spares = List.filled_by(restores.size, number => "spare{number}")
  kept = ring_with_spur + spares.map(name => "{name} mill farm\n").join("")
  write_file("layout", "{kept}gone mill farm")
  process = start_daemon()
  report_all_up()
  for link in spares + ["gone"] { flap(link) }
  expect commands().count("withhold") == spares.size + 1
  process.signal(:kill)

  write_file("layout", kept)
  for at, script in restores { Exec.register("route", script, ["restore", spares[at]]) }
  forget_commands()
  _ = start_daemon("--stale-after 1h")
  for link in ["a", "b", "c"] { report(link, :up) }
}

test "two restores that always hang don't keep a flapping link in use" {
  with_ring(() => {
    stuck = Script { steps: [:sleep(24h)] }
    restart_with_spares([stuck, stuck])
    flap("a")
    wait(1m)
    expect row("a").use is :withheld and commands().contains("restore gone")
  })
}

test "a withhold that always hangs only goes ahead of each retry once" {
  with_ring(() => {
    stuck = Script { steps: [:sleep(24h)] }
    restart_with_spares([stuck, stuck])
    Exec.register("route", stuck, ["withhold"])
    flap("a")
    wait(75s)
    retries = "restore spare0, restore spare1"
    expect commands() == "{retries}, restore gone, {retries}, withhold a, {retries}, withhold a"
  })
}

// Checks that the command has been started, and that no other went ahead of it twice since the
// daemon had started `start_count` of them.
fn expect_turn_for(command: Str, start_count: Int) {
  started = commands().split(',').map(line => line.trim())
  at = started.find(command) else panic("{command} never got its turn")
  ahead = started[min(start_count, at)..at]
  for line in ahead { expect ahead.count(other => other == line) == 1 }
}

type Seconds = Int where 0 <= it <= 12
type Failures = List<Seconds> where it.size <= 8  // how long each link's restore takes to fail

test "however restores fail, each only goes ahead of other work once" (
  failures: Failures,
  seconds_to_gust: u8,
) {
  with_ring(() => {
    restart_with_spares(failures.map(seconds => Script { steps: [:sleep(1s * seconds)], code: 1 }))
    wait(2m + 1s * Int(seconds_to_gust))
    expect_turn_for("restore gone", 0)

    flap("a")
    start_count = Exec.calls.count(call => call[0] == "route")
    wait(2m)
    expect_turn_for("withhold a", start_count)
  })
}

test "a second daemon leaves the first alone" {
  with_ring(() => {
    _ = start_with_a_withheld()
    expect run_command(serve_command)
      == CommandResult { exit_code: 1, stderr: "calm: another daemon is using state\n" }
    expect commands() == "" and row("a").use is :withheld
  })
}

test "a second daemon with a bad layout leaves the first alone" {
  with_ring(() => {
    _ = start_with_a_withheld()
    write_file("layout", "{ring_with_spur}d hall")
    expect run_command(serve_command).exit_code == 1
    expect commands() == "" and row("a").use is :withheld
  })
}

test "a start with a bad layout restores the withheld link, and keeps its penalty" {
  with_ring(() => {
    start_with_a_withheld().process.signal(:kill)
    write_file("layout", "{ring_with_spur}d hall")
    result = run_command(serve_command)
    expect result.exit_code == 1 and result.stderr.starts_with("calm: line 5 of the layout")
    expect commands() == "restore a"

    write_file("layout", ring_with_spur)
    wait(50s)
    _ = start_daemon()
    expect 2800 <= row("a").penalty <= 3000
    report_all_up()
    expect commands().ends_with("restore a, withhold a") and row("a").use is :withheld
  })
}

// Puts a folder where the socket should be, or takes it away.
fn block_socket(is_blocked: Bool = true) {
  main_host().run_function(() => {
    {
      io.remove("calm.sock")
      if is_blocked { io.make_folders("calm.sock") }
    } catch e {
      panic("{e}")
    }
  })
}

test "a restore that fails in a failed start is tried again by the next" {
  with_ring(() => {
    start_with_a_withheld().process.signal(:kill)
    block_socket()
    Exec.register_once("route", Script { code: 1 })
    expect run_command(serve_command).exit_code == 1
    expect commands() == "restore a"

    block_socket(false)
    _ = start_daemon()
    expect commands() == "restore a, restore a"
  })
}

type Obstacle = bad_layout | no_layout | blocked_socket | no_boot_id

fn put_in_the_way(obstacle: Obstacle) {
  match obstacle {
    :bad_layout => write_file("layout", "d hall")
    :no_layout => remove_file("layout")
    :blocked_socket => block_socket()
    :no_boot_id => remove_file(boot_id_file)
  }
}

// One of the spare links to the farm, when the daemon is killed.
data Spare { is_withheld: Bool, leaves_layout: Bool, restore: Temper }
type Spares = List<Spare> where it.size <= 4

test "whatever stops a start, it tries each withheld link once and changes nothing else" (
  spares: Spares,
  obstacle: Obstacle,
  is_disk_full: Bool,
  is_told_to_stop: Bool,
) {
  with_ring(() => {
    lines = List.filled_by(spares.size, at => "spare{at} mill farm\n")
    write_file("layout", ring_with_spur + lines.join(""))
    first = start_daemon()
    report_all_up()
    var restores = List<Text>(), kept = copy ring_with_spur
    for at, spare in spares {
      flap("spare{at}", if spare.is_withheld { 3 } else { 1 })
      if spare.is_withheld { restores.push("restore spare{at}") }
      if not spare.leaves_layout { kept.add(lines[at]) }
      code = if spare.restore.is_done { 0 } else { 1 }
      script = Script { steps: [:sleep(spare.restore.takes)], code }
      Exec.register("route", script, ["restore", "spare{at}"])
    }

    expect commands().count("withhold") == restores.size
    first.signal(:kill)
    saved_state = read_file("state/state.json")

    forget_commands()
    write_file("layout", kept)
    put_in_the_way(obstacle)
    if is_disk_full { set_disk_fault(:full, optional: true) }
    second = start_command(serve_command)
    wait(1s)
    if is_told_to_stop { second.signal(:term) }
    expect second.wait_for_exit(1m) == 1 and second.stderr().starts_with("calm: ")
    expect commands() == restores.join(", ")
    expect read_file("state/state.json") == saved_state
  })
}

const serve_on_copy = "serve --socket calm.sock --layout layout --state new --run route"

test "whatever stops a start, it runs no command while anything listens on its socket" {
  with_ring(() => {
    _ = start_with_a_withheld()
    write_file("new/state.json", read_file("state/state.json") else "")
    if each(true, false) { put_in_the_way(each(:bad_layout, :no_layout, :no_boot_id)) }
    expect run_command(serve_on_copy).exit_code == 1
    expect commands() == "" and row("a").use is :withheld
  })
}

test "a start that has failed runs no more commands once a daemon takes its socket" (
  start_after: Tenths,
) {
  with_ring(() => {
    abandon_two_links()
    write_file("new/state.json", read_file("state/state.json") else "")
    remove_file("layout")
    failing = start_command("{serve_on_copy} --timeout 2s")
    wait(10ms + 100ms * start_after)

    write_file("layout", ring_with_spur)
    write_file("state/state.json", blank_state())
    _ = start_command(serve_command)
    earlier = commands()
    expect failing.wait_for_exit(1m) == 1 and commands() == earlier
  })
}

test "a start that fails runs no command without a sound command line and saved state" {
  with_ring(() => {
    start_with_a_withheld().process.signal(:kill)
    put_in_the_way(each(Obstacle.all))
    expect run_command("{serve_command} --timeout 0s").exit_code == 2

    write_file("state/state.json", "garbage")
    expect run_command(serve_command).exit_code == 1
    remove_file("state/state.json")
    expect run_command(serve_command).exit_code == 1
    expect commands() == "" and read_file("state/state.json") is none
  })
}

test "--min-hold is in the help, and has to be a period" {
  with_ring(() => {
    expect run_command("serve --help").stdout.contains("--min-hold TIME")
    result = run_command("{serve_command} --min-hold {each("0s", "soon")}")
    expect result.exit_code == 2 and result.stderr.lines()[0].contains("--min-hold")
  })
}
