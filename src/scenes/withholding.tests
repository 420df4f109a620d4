// When a link is withheld and restored, and what the status says of it meanwhile.
import exec { Script }
import tasks
import server/scenarios { wait }
import ../status
import ./machine {
  commands, flap, flap_at_once, report, report_all_up, row, start_daemon, with_ring,
}
import ./trial { start_with_a_withheld }

with scenarios

test "a flapping link is withheld, and returns when the status said" {
  with_ring(() => {
    _ = start_with_a_withheld("--half-life 1m")
    flap("spur")
    expect row("a").use is :withheld and row("spur").use is :needed
    expect row("a").returns?.in_seconds == 120
    wait(119s)
    expect commands() == ""
    wait(900ms)
    expect commands() == "restore a"
  })
}

test "a link whose withhold is running or has failed shows when it returns" {
  with_ring(() => {
    Exec.register("route", Script { steps: [:sleep(24h)] }, ["withhold"])
    _ = start_daemon("--timeout 1s")
    report_all_up()
    flap_at_once("a")
    returns_at = row("a").returns?.at else panic("a has no return time")
    expect (returns_at - Clock.now() - 30m).abs() <= 1s

    var uses = Set<status.Use>()
    for _ in 0..40 {
      wait(250ms)
      found = row("a")
      uses.add(found.use)
      expect found.returns is some(expected) and (expected.at - returns_at).abs() <= 1s
      expect row("b").returns is none
    }

    expect uses == Set.of([status.Use.changing, :withhold_failed])
  })
}

test "a withheld link is lent back while its way round is down" {
  with_ring(() => {
    _ = start_with_a_withheld()
    report("b", :down)
    expect commands() == "restore a"
    report("b", :up)
    expect commands() == "restore a, withhold a"
  })
}

test "a way round that drops during a slow withhold is heard, and undoes it" {
  with_ring(() => {
    Exec.register("route", Script { steps: [:sleep(3s)] }, ["withhold"])
    _ = start_with_a_withheld()
    report("b", :down)
    expect row("a").use is :changing and commands() == ""
    wait(3s)
    expect commands() == "restore a"
  })
}

test "when a whole ring flaps at once, just one link ends up withheld" {
  with_ring(() => {
    _ = start_daemon()
    report_all_up()
    ring: List<Text> = ["a", "b", "c"]
    _ = simulate(only: [], () => tasks.map(ring, link => flap(link)))
    wait(5s)
    expect ring.map(link => "{row(link).use.name}").sorted() == ["needed", "needed", "withheld"]
  })
}

test "a daemon that's told to stop restores its links, or says that it couldn't" {
  with_ring(() => {
    Exec.register("route", Script { steps: [:sleep(each(0s, 3s))] }, ["withhold"])
    code = each(0, 1)
    Exec.register("route", Script { code }, ["restore"])
    process = start_with_a_withheld().process
    process.signal(each(:term, :int, :hup))
    expect process.wait_for_exit(5s) == code
    expect commands() == "restore a"
  })
}
