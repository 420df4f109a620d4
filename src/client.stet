// The subcommands that talk to a running daemon.
import error
import json { Json }
import net
import streams { LineReader }
import system
import tasks
import ./layout
import ./protocol { Reply, bad_monitor_message }
import ./words { Monitor, State }

const patience = 30s

fn ask(socket: Path, request: Str) -> Reply {
  var lines = LineReader.new(system.no_limit)
  tasks.limit_waits(patience, () => {
    connection = net.connect_at(socket) catch e { fail error.other("can't reach the daemon: {e}") }
    connection.add("{request}\n")
    if not connection.next_line(edit lines) { fail error.other("the daemon hung up") }
  })

  reply = Reply.parse(lines.line()) else fail nonsense()
  if reply is :error(message) { fail error.other("{system.unquoted_line(message)}") }
  reply
}

fn nonsense() -> error.Error { error.other("the daemon's reply makes no sense") }

// Only a refusal shows that nothing is. A daemon may be too busy to answer, or be another user's.
pub fn may_be_listening(socket: Path) -> Bool {
  _connection = net.connect_at(socket) catch e { return e.cause is not :down }
  true
}

pub fn report(socket: Path, monitor: Monitor, link: Str, state: State) {
  // A line break would smuggle in a second report.
  if link.bytes.any(byte => byte.is_space()) { fail error.other("a link's name is one word") }
  if monitor is some(name) and not layout.is_name(name) {
    fail error.other("{system.unquoted_line(bad_monitor_message)}")
  }

  sender = if monitor is some(name) { "from {name} " } else { "" }
  if ask(socket, "{sender}{link} {state.name}") is not :done { fail nonsense() }
}

pub fn fetch<Row: Json + Owned>(socket: Path, request: Str) -> List<Row> {
  :listing(rows) = ask(socket, request) else fail nonsense()
  json.try_decode<List<Row>>(rows) else fail nonsense()
}
