// These tests run the real daemon and its clients on a simulated machine.
import exec { Script }
import sim
import server/scenarios {
  CommandResult, move_clock, power_loss, read_file, remove_file, run_command, set_disk_fault, wait,
  write_file,
}
import ./clocks { Stamp }
import ./saved
import ./scenes/machine {
  all_rows, boot_id_file, commands, flap, flap_at_once, report, report_all_up, ring_with_spur, row,
  serve_command, start_daemon, with_ring,
}
import ./scenes/trial { start_with_a_withheld }

with scenarios

test "each drop adds a penalty, which fades" {
  with_ring(() => {
    _ = start_daemon("--half-life 2h --stale-after 3h")
    report_all_up()
    flap("a", 2)
    expect row("a").penalty == 2000
    wait(2h)
    expect run_command("status --socket calm.sock").stdout == """
      LINK  STATE  PENALTY  USE     RETURNS
      a     up        1000  in use
      b     up           0  in use
      c     up           0  in use
      spur  up           0  in use

      """
  })
}

test "a drop that several monitors report at once counts once" {
  with_ring(() => {
    _ = start_daemon("--half-life 1000h")
    report("a", :up)
    _ = simulate(only: [], () => tasks.map_index(3, _ => report("a", :down)))
    expect row("a").penalty == 1000
  })
}

test "mistakes are explained" {
  with_ring(() => {
    expect run_command("status --socket calm.sock") == CommandResult {
      exit_code: 1,
      stderr: "calm: can't reach the daemon: \"./calm.sock\": refused\n",
    }

    for option in ["--restore-at 0", "--half-life 0s", "--max-hold 0s", "--stale-after 0s"] {
      expect run_command("{serve_command} {option}").exit_code == 2
    }

    for option in ["--restore-at 2500", "--withhold-at 749"] {
      expect run_command("{serve_command} {option}") == CommandResult {
        exit_code: 2,
        stderr: "calm: --restore-at has to be below --withhold-at (see --help)\n",
      }
    }

    process = start_daemon()
    expect run_command("report --socket calm.sock a sideways").exit_code == 2
    expect run_command("report --socket calm.sock z up")
      == CommandResult { exit_code: 1, stderr: "calm: the layout has no such link\n" }
    expect run_command("report --socket calm.sock 'a down\nb' up")
      == CommandResult { exit_code: 1, stderr: "calm: a link's name is one word\n" }
    process.signal(:term)
    expect process.wait_for_exit(1s) == 0

    write_file("layout", "a hall hall")
    expect run_command(serve_command) == CommandResult {
      exit_code: 1,
      stderr: "calm: line 1 of the layout: a link has to join two different places\n",
    }
  })
}

test "a flapping link is withheld, and returns when the status said" {
  with_ring(() => {
    _ = start_with_a_withheld("--half-life 1m")
    flap("spur")
    expect row("a").use is :withheld and row("spur").use is :needed
    expect row("a").returns?.in_seconds == 120
    wait(119s)
    expect commands() == ""
    wait(900ms)
    expect commands() == "restore a"
  })
}

test "a link whose withhold is running or has failed shows when it returns" {
  with_ring(() => {
    Exec.register("route", Script { steps: [:sleep(24h)] }, ["withhold"])
    _ = start_daemon("--timeout 1s")
    report_all_up()
    flap_at_once("a")
    returns_at = row("a").returns?.at else panic("a has no return time")
    expect (returns_at - Clock.now() - 30m).abs() <= 1s

    var uses = Set<status.Use>()
    for _ in 0..40 {
      wait(250ms)
      found = row("a")
      uses.add(found.use)
      expect found.returns is some(expected) and (expected.at - returns_at).abs() <= 1s
      expect row("b").returns is none
    }

    expect uses == Set.of([status.Use.changing, :withhold_failed])
  })
}

test "the operator's own thresholds are the ones that count" {
  with_ring(() => {
    _ = start_daemon("--withhold-at 1000 --restore-at 125 --half-life 1m")
    report_all_up()
    flap("a", 1)
    wait(179s)
    expect commands() == "withhold a"
    wait(1s)
    expect commands() == "withhold a, restore a"
  })
}

test "the worst link is back at the limit, even if the date is changed" {
  with_ring(() => {
    _ = start_with_a_withheld("--max-hold 2m")
    flap("a", 10)
    move_clock(each(-24h, 24h))
    wait(119s)
    expect commands() == ""
    wait(1s)
    expect commands() == "restore a"
  })
}

test "a withheld link is lent back while its detour is down" {
  with_ring(() => {
    _ = start_with_a_withheld()
    report("b", :down)
    expect commands() == "restore a"
    report("b", :up)
    expect commands() == "restore a, withhold a"
  })
}

test "a detour that drops during a slow withhold is heard, and undoes it" {
  with_ring(() => {
    Exec.register("route", Script { steps: [:sleep(3s)] }, ["withhold"])
    _ = start_with_a_withheld()
    report("b", :down)
    expect row("a").use is :changing and commands() == ""
    wait(3s)
    expect commands() == "restore a"
  })
}

test "when a whole ring flaps at once, just one link ends up withheld" {
  with_ring(() => {
    _ = start_daemon()
    report_all_up()
    ring: List<Text> = ["a", "b", "c"]
    _ = simulate(only: [], () => tasks.map(ring, link => flap(link)))
    wait(5s)
    expect ring.map(link => "{row(link).use.name}").sorted() == ["needed", "needed", "withheld"]
  })
}

test "a restore that fails, hangs or can't start is tried again" {
  with_ring(() => {
    _ = start_with_a_withheld("--timeout 1s")
    stuck = Script { steps: [:sleep(24h)], ignores_signals: true }
    Exec.register_once("route", each(Script { code: 1 }, stuck, Script { runnable: false }))
    report("b", :down)
    wait(3s)
    expect row("a").use is :restore_failed
    wait(5s)
    expect commands() == "restore a, restore a" and row("a").use is :needed
  })
}

test "the end of a command's output is logged if it fails, and otherwise printed" {
  sim.set_max_delay(0ms)  // Output that has to wait is lost.
  with_ring(() => {
    process = start_with_a_withheld().process
    filler = "x".repeat(each(0, 4090, 200_000))
    code = each(0, 1)
    Exec.register("route", Script { steps: [:stdout("{filler}one\n"), :stderr("two\n")], code })
    report("b", :down)
    wait(1s)

    kept = filler.last_bytes(4096 - 8)
    if code == 0 {
      expect process.stdout() == "{kept}one\ntwo\n" and not process.stderr().contains("two")
    } else {
      expect process.stdout() == ""
      label = "\"a\": restore printed:"
      expect process.stderr().ends_with("{label} {kept}one\n{label} two\n")
    }
  })
}

test "a command still runs if there's nothing to take its output" {
  with_ring(() => {
    _ = start_with_a_withheld()
    Exec.register("/proc/self/exe", Script { runnable: false })
    Exec.register("route", Script { steps: [:stdout("x".repeat(200_000))] })
    report("b", :down)
    expect commands() == "restore a" and row("a").use is :needed
  })
}

test "a daemon that's told to stop restores its links, or says that it couldn't" {
  with_ring(() => {
    Exec.register("route", Script { steps: [:sleep(each(0s, 3s))] }, ["withhold"])
    code = each(0, 1)
    Exec.register("route", Script { code }, ["restore"])
    process = start_with_a_withheld().process
    process.signal(each(:term, :int, :hup))
    expect process.wait_for_exit(5s) == code
    expect commands() == "restore a"
  })
}

test "a penalty keeps fading while the daemon is away" {
  with_ring(() => {
    process = start_with_a_withheld().process
    report("a", :down)
    process.signal(each(:term, :kill))
    wait(15m - 1s)
    _ = start_daemon()

    // The detour may have dropped meanwhile, so it isn't relied on until it's heard from.
    expect row("a").penalty == 2000 and commands() == "restore a"
    report("a", :down)
    report_all_up()
    expect row("a").penalty == 2000 and commands() == "restore a, withhold a"
  })
}

test "the date only counts as time away across a reboot" {
  with_ring(() => {
    _ = start_with_a_withheld("--half-life 1000h")
    power_loss()
    has_rebooted = each(false, true)
    if has_rebooted { write_file(boot_id_file, "2") }
    move_clock(1000h)
    _ = start_daemon("--half-life 1000h")
    expect row("a").penalty == if has_rebooted { 1500 } else { 3000 }
  })
}

test "the time that a link has served is saved as it passes" {
  with_ring(() => {
    _ = start_with_a_withheld("--stale-after 1h")
    wait(6m)
    power_loss()
    snapshot =
      saved.Snapshot.decode(read_file("state/state.json") else "") else panic("it's damaged")
    expect snapshot.links["a"].ms_since_drop >= 5m
  })
}

// The penalty that the next run would give link a, on a machine that wakes up with no date. The
// simulated machine's time since the boot never starts again, so this does the run's reading.
fn penalty_after_power_cut() -> Int {
  power_loss()
  snapshot = saved.Snapshot.decode(read_file("state/state.json") else "") else panic("it's damaged")
  boot = Stamp { boot_id: "2", uptime: 0s, date: Moment.epoch() }
  snapshot.resume(layout.parse(ring_with_spur), boot)[0].penalty.points(usual_policy, 0s)
}

test "a power cut doesn't bring back the penalty of drops that never counted as flapping" {
  with_ring(() => {
    _ = start_daemon()
    report_all_up()
    flap("a", 2)
    wait(4h)
    expect row("a").penalty == 0 and penalty_after_power_cut() == 0
  })
}

type Drops = Int where 1 <= it <= 30

test "whenever the power goes, a penalty loses at most five minutes of fading" (
  drops: Drops,
  quiet_minutes: u8,
  is_needed: Bool,
) {
  sim.set_max_delay(0ms)  // A checkpoint only has a second to spare.
  with_ring(() => {
    _ = start_daemon()
    report_all_up()
    if is_needed { report("b", :down) }
    flap_at_once("a", drops)
    wait(1m * Int(quiet_minutes))
    earlier = row("a").penalty
    wait(5m + 1s)
    expect penalty_after_power_cut() <= earlier
  })
}

test "whatever fails, no link is left withheld and no acknowledged drop is lost" {
  with_ring(() => {
    _ = start_daemon("--half-life 10000h")
    report_all_up()
    flap("a", 2)
    answer = simulate(() => {
      third_drop = run_command("report --socket calm.sock a down")
      wait(1s)
      third_drop
    })

    power_loss()
    _ = start_daemon("--half-life 10000h")
    expect commands() == "" or commands().ends_with("restore a")
    expect row("a").penalty == 3000 or (answer.exit_code != 0 and row("a").penalty == 2000)
  })
}

test "with a full disk, links are restored but not withheld" {
  with_ring(() => {
    _ = start_with_a_withheld()
    set_disk_fault(:full)
    for state in ["down", "up"] {
      expect run_command("report --socket calm.sock b {state}") == CommandResult {
        exit_code: 1,
        stderr: "calm: the report was taken, but couldn't be saved\n",
      }

      expect commands() == "restore a"
    }

    set_disk_fault(:ok)
    wait(5s)
    expect commands() == "restore a, withhold a"
    report("b", :up)
  })
}

test "a failed save is tried again without being prompted" {
  with_ring(() => {
    _ = start_daemon("--half-life 10000h")
    report("a", :up)
    set_disk_fault(:full)
    expect run_command("report --socket calm.sock a down").exit_code == 1
    wait(3s)
    set_disk_fault(:ok)
    wait(3s)
    power_loss()
    _ = start_daemon("--half-life 10000h")
    expect row("a").penalty == 1000
  })
}

test "a damaged state file is set aside, and every link is restored" {
  with_ring(() => {
    start_with_a_withheld().process.signal(:kill)
    write_file("state/state.json", "garbage")
    _ = start_daemon()
    expect commands() == "restore a, restore b, restore c, restore spur"
    expect read_file("state/damaged.json") == "garbage"
  })
}

test "a start with no saved state restores every link once, and reports no damage" {
  with_ring(() => {
    start_with_a_withheld().process.signal(:kill)
    remove_file("state/state.json")
    process = start_daemon()
    restored = "restore a, restore b, restore c, restore spur"
    expect commands() == restored
    expect all_rows().all(found => found.use is :in_use and found.penalty == 0)
    expect read_file("state/damaged.json") is none and not process.stderr().contains("damaged")

    process.signal(:term)
    expect process.wait_for_exit(1s) == 0
    _ = start_daemon()
    expect commands() == restored
  })
}

test "--min-hold is in the help, and has to be a period" {
  with_ring(() => {
    expect run_command("serve --help").stdout.contains("--min-hold TIME")
    result = run_command("{serve_command} --min-hold {each("0s", "soon")}")
    expect result.exit_code == 2 and result.stderr.lines()[0].contains("--min-hold")
  })
}
