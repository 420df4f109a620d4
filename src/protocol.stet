// What's said on the socket. Each request is a line, and is answered with a line.
import json
import ./layout
import ./status
import ./words { Monitor, State }

pub const max_request_bytes = layout.max_name_bytes * 4

pub const bad_monitor_message = "a monitor's name has to follow the rules for a link's"

pub type Request = report(Monitor, link: Text, State) | status | bad_monitor | malformed

// The state comes last, so that a report that's cut short can't name the wrong link.
pub fn Request.parse(line: [u8]) -> Request {
  text = line.utf8() else return :malformed
  match text.words().list() {
    ["status"] => :status
    [link, word] if State.from_name(word) is some(state) => :report(none, link, state)
    ["from", monitor, _, _] if not layout.is_name(monitor) => :bad_monitor
    ["from", monitor, link, word] if State.from_name(word) is some(state) =>
      :report(monitor, link, state)
    else => :malformed
  }
}

pub type Reply = done | status(List<status.Row>) | error(Text)

pub fn Reply.line(self) -> Text {
  match self {
    :done => "ok\n"
    :status(rows) => "ok {json.encode(rows)}\n"
    :error(message) => "error {message}\n"
  }
}

pub fn Reply.parse(line: [u8]) -> Reply? {
  match (try line.utf8()).cut(' ') {
    ("ok", none) => :done
    ("ok", some(rows)) => :status(try json.try_decode<List<status.Row>>(rows))
    ("error", some(message)) => :error(message)
    else => none
  }
}
