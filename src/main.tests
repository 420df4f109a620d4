// These tests run the real daemon and its clients on a simulated machine.
import exec { Script }
import net
import tasks
import server/scenarios {
  CommandResult, HostProcess, main_host, move_clock, run_command, start_command, wait, write_file,
}

with scenarios

const ring_with_spur = "a hall hill\nb hill mill\nc mill hall\nspur mill farm\n"
const serve_command = "serve --socket calm.sock --layout layout --run route"

fn with_village(scene: fn()) {
  scenarios.run(main, autostart: false, files: [("layout", ring_with_spur)], () => {
    Exec.register("route", Script {})
    scene()
  })
}

fn start_daemon(options: Str = "") -> HostProcess {
  process = start_command("{serve_command} {options}")
  wait(1s)
  expect process.exit_code() is none
  process
}

fn report(link: Str, state: State) {
  expect run_command("report --socket calm.sock {link} {state.name}") == CommandResult {}
}

fn report_all_up() {
  for link in ["a", "b", "c", "spur"] { report(link, :up) }
}

fn flap(link: Str, times: Int = 3) {
  for _ in 0..times {
    report(link, :down)
    report(link, :up)
  }
}

fn row(link: Str) -> status.Row {
  rows = json.decode<List<status.Row>>(run_command("status --socket calm.sock --json").stdout)
  rows.first_where(found => found.link == link) else panic("the status lacks a link")
}

// The commands that the daemon has run, once it has had a moment to act.
fn commands() -> Text {
  wait(100ms)
  Exec.calls.filter(call => call[0] == "route").map(call => call[1..].join(" ")).join(", ")
}

fn start_with_a_withheld(options: Str = "") -> HostProcess {
  process = start_daemon(options)
  report_all_up()
  flap("a")
  expect commands() == "withhold a"
  process
}

// Sends each piece straight to the socket, and returns all that comes back.
fn converse(pieces: [Text]) -> Text {
  main_host().run_function(() => {
    {
      connection = net.connect_at("calm.sock")
      for piece in pieces {
        connection.add(piece)
        _ = tasks.sleep(10ms)
      }

      _ = Net.shutdown(connection)
      var replies = List<u8>()
      while connection.next() is some(bytes) { replies.extend(bytes) }
      replies.utf8_lossy()
    } catch e {
      panic("the conversation broke off: {e}")
    }
  })
}

test "each drop adds a penalty, which fades" {
  with_village(() => {
    _ = start_daemon("--half-life 2h")
    report_all_up()
    flap("a", 2)
    expect row("a").penalty == 2000
    wait(2h)
    expect run_command("status --socket calm.sock").stdout == """
      LINK  STATE  PENALTY  USE     RETURNS
      a     up        1000  in use
      b     up           0  in use
      c     up           0  in use
      spur  up           0  in use

      """
  })
}

test "a drop that several monitors report at once counts once" {
  with_village(() => {
    _ = start_daemon("--half-life 1000h")
    report("a", :up)
    _ = simulate(only: [], () => tasks.map_index(3, _ => report("a", :down)))
    expect row("a").penalty == 1000
  })
}

test "requests may be split or run together, and a bad one spoils no other" {
  with_village(() => {
    _ = start_daemon()
    malformed = "error expected LINK up, LINK down or status\n"
    expect converse(["a u", "p\r\nwhat\n{"x".repeat(5000)}", "x\nz up\na down"])
      == "ok\n{malformed}{malformed}error the layout has no such link\nok\n"
    expect row("a").penalty == 1000
  })
}

test "mistakes are explained" {
  with_village(() => {
    expect run_command("status --socket calm.sock").exit_code == 1
    for option in ["--restore-at 2500", "--restore-at 0", "--half-life 0s", "--max-hold 0s"] {
      expect run_command("{serve_command} {option}").exit_code == 2
    }

    process = start_daemon()
    expect run_command("report --socket calm.sock a sideways").exit_code == 2
    expect run_command("report --socket calm.sock z up")
      == CommandResult { exit_code: 1, stderr: "calm: the layout has no such link\n" }
    expect run_command("report --socket calm.sock 'a down\nb' up")
      == CommandResult { exit_code: 1, stderr: "calm: a link's name is one word\n" }
    process.signal(:term)
    expect process.wait_for_exit(1s) == 0

    write_file("layout", "a hall hall")
    expect run_command(serve_command) == CommandResult {
      exit_code: 1,
      stderr: "calm: line 1 of the layout: a link has to join two different places\n",
    }
  })
}

test "a flapping link is withheld, and returns when the status said" {
  with_village(() => {
    _ = start_with_a_withheld("--half-life 1m")
    flap("spur")
    expect row("a").use is :withheld and row("spur").use is :needed
    expect row("a").returns?.in_seconds == 120
    wait(119s)
    expect commands() == "withhold a"
    wait(900ms)
    expect commands() == "withhold a, restore a"
  })
}

test "the worst link is back at the limit, even if the date is changed" {
  with_village(() => {
    _ = start_with_a_withheld("--max-hold 2m")
    flap("a", 10)
    move_clock(each(-24h, 24h))
    wait(119s)
    expect commands() == "withhold a"
    wait(1s)
    expect commands() == "withhold a, restore a"
  })
}

test "a withheld link is lent back while its detour is down" {
  with_village(() => {
    _ = start_with_a_withheld()
    report("b", :down)
    expect commands() == "withhold a, restore a"
    report("b", :up)
    expect commands() == "withhold a, restore a, withhold a"
  })
}

test "a detour that drops during a slow withhold is heard, and undoes it" {
  with_village(() => {
    Exec.register("route", Script { steps: [:sleep(3s)] }, ["withhold"])
    _ = start_with_a_withheld()
    report("b", :down)
    expect row("a").use is :changing and commands() == "withhold a"
    wait(3s)
    expect commands() == "withhold a, restore a"
  })
}

test "when a whole ring flaps at once, just one link ends up withheld" {
  with_village(() => {
    _ = start_daemon()
    report_all_up()
    ring: List<Text> = ["a", "b", "c"]
    _ = simulate(only: [], () => tasks.map(ring, link => flap(link)))
    wait(5s)
    expect ring.map(link => "{row(link).use.name}").sorted() == ["needed", "needed", "withheld"]
  })
}

test "a restore that fails, hangs or can't start is tried again" {
  with_village(() => {
    _ = start_with_a_withheld("--timeout 1s")
    stuck = Script { steps: [:sleep(24h)], ignores_signals: true }
    Exec.register_once("route", each(Script { code: 1 }, stuck, Script { runnable: false }))
    report("b", :down)
    wait(3s)
    expect row("a").use is :restore_failed
    wait(5s)
    expect commands() == "withhold a, restore a, restore a" and row("a").use is :needed
  })
}

test "a daemon that's told to stop restores its links, or says that it couldn't" {
  with_village(() => {
    Exec.register("route", Script { steps: [:sleep(each(0s, 3s))] }, ["withhold"])
    code = each(0, 1)
    Exec.register("route", Script { code }, ["restore"])
    process = start_with_a_withheld()
    process.signal(each(:term, :int, :hup))
    expect process.wait_for_exit(5s) == code
    expect commands() == "withhold a, restore a"
  })
}
