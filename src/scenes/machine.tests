// The simulated machine on which the tests in this folder run the real daemon and its clients, and
// the helpers that they share.
import exec { Script }
import json
import net
import tasks
import server/scenarios {
  CommandResult, HostProcess, main_host, read_file, run_command, start_command, wait, write_file,
}
import ../clocks { Stamp }
import ../main
import ../monitors
import ../saved
import ../status
import ../words { State }

with scenarios

pub const ring_with_spur = "a hall hill\nb hill mill\nc mill hall\nspur mill farm\n"
pub const two_to_the_farm = "a hall farm\nb hall farm\n"
pub const serve_command = "serve --socket calm.sock --layout layout --state state --run route"
pub const boot_id_file = "/proc/sys/kernel/random/boot_id"

pub type Tenths = Int where 0 <= it <= 35  // of a second

// What a daemon leaves if nothing has happened. Without it, a start restores every link.
pub fn blank_state() -> Text {
  json.encode(
    saved.Snapshot.of(
      saved.Ledger { mesh: [] },
      Stamp { boot_id: "1", uptime: 0s, date: Moment.epoch() },
    )
  )
}

// Runs the scene on a machine with this layout, where `route` plays the operator's command.
pub fn with_machine(links: Str, route: concurrent fn() -> u8, scene: fn()) {
  files: [(Str, [u8])] = [("layout", links), (boot_id_file, "1")]
  scenarios.run(
    main.main,
    autostart: false,
    files: files,
    other_programs: name => if name == "route" { route() } else { main.main() },
    () => {
      write_file("state/state.json", blank_state())
      scene()
    },
  )
}

// Here the command succeeds at once, unless the scene registers another script for it.
pub fn with_layout(links: Str, scene: fn()) {
  with_machine(
    links,
    () => panic("a script stands in for this"),
    () => {
      Exec.register("route", Script {})
      scene()
    },
  )
}

pub fn with_ring(scene: fn()) { with_layout(ring_with_spur, scene) }

pub fn with_farm(scene: fn()) { with_layout(two_to_the_farm, scene) }

pub fn start_daemon(options: Str = "") -> HostProcess {
  process = start_command("{serve_command} {options}")
  wait(1s)
  expect process.exit_code() is none
  process
}

pub fn replies_to(connection: net.Conn) -> Text {
  var replies = List<u8>()
  while connection.next() is some(bytes) { replies.extend(bytes) }
  replies.utf8_lossy()
}

// Sends each piece straight to the socket, and returns all that comes back.
pub fn converse(pieces: [Text]) -> Text {
  main_host().run_function(() => {
    {
      connection = net.connect_at("calm.sock")
      for piece in pieces {
        connection.add(piece)
        _ = tasks.sleep(10ms)
      }

      _ = Net.shutdown(connection)
      replies_to(connection)
    } catch e {
      panic("the conversation broke off: {e}")
    }
  })
}

pub fn report(link: Str, state: State) {
  expect run_command("report --socket calm.sock {link} {state.name}") == CommandResult {}
}

pub fn report_from(monitor: Str, link: Str, state: State) {
  expect run_command("report --socket calm.sock --from {monitor} {link} {state.name}")
    == CommandResult {}
}

pub fn report_all_up() {
  links = read_file("layout") else panic("there's no layout")
  for line in links.lines() { report(line.cut(' ').0, :up) }
}

// Each report is a `calm report` of its own, so the daemon can act between them.
pub fn flap(link: Str, times: Int = 3) {
  for _ in 0..times {
    report(link, :down)
    report(link, :up)
  }
}

pub fn flap_lines(link: Str, times: Int = 3) -> Text { "{link} down\n{link} up\n".repeat(times) }

pub fn flap_at_once(link: Str, times: Int = 3) {
  expect converse([flap_lines(link, times)]) == "ok\n".repeat(2 * times)
}

pub fn all_rows() -> List<status.Row> {
  json.decode<List<status.Row>>(run_command("status --socket calm.sock --json").stdout)
}

pub fn row(link: Str) -> status.Row {
  all_rows().first_where(found => found.link == link) else panic("the status lacks a link")
}

// This allows for a few seconds of fading.
pub fn has_about(link: Str, points: Int) -> Bool {
  points * 98 / 100 <= row(link).penalty <= points
}

pub fn list_monitors(options: Str = "") -> Text {
  run_command("monitors --socket calm.sock {options}").stdout
}

pub fn last_words() -> List<monitors.Row> {
  json.decode<List<monitors.Row>>(list_monitors("--json"))
}

// The commands that the daemon has run, once it has had a moment to act.
pub fn commands() -> Text {
  wait(100ms)
  Exec.calls.filter(call => call[0] == "route").map(call => call[1..].join(" ")).join(", ")
}

pub fn forget_commands() { Exec.calls = [] }
