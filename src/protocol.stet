// What's said on the socket. Each request is a line, and is answered with a line.
import json { Json }
import ./layout
import ./words { Monitor, State }

pub const max_request_bytes = layout.max_name_bytes * 4

pub const bad_monitor_message = "a monitor's name has to follow the rules for a link's"

pub type Request = report(Monitor, link: Text, State) | status | monitors | bad_monitor | malformed

// The state comes last, so that a report that's cut short can't name the wrong link.
pub fn Request.parse(line: [u8]) -> Request {
  text = line.utf8() else return :malformed
  match text.words().list() {
    ["status"] => :status
    ["monitors"] => :monitors
    [link, word] if State.from_name(word) is some(state) => :report(none, link, state)
    ["from", monitor, _, _] if not layout.is_name(monitor) => :bad_monitor
    ["from", monitor, link, word] if State.from_name(word) is some(state) =>
      :report(monitor, link, state)
    else => :malformed
  }
}

pub type Reply = done | listing(json: Text) | error(Text)

pub fn Reply.of_rows<Row: Json>(rows: List<Row>) -> Reply { :listing(json.encode(rows)) }

pub fn Reply.line(self) -> Text {
  match self {
    :done => "ok\n"
    :listing(rows) => "ok {rows}\n"
    :error(message) => "error {message}\n"
  }
}

pub fn Reply.parse(line: [u8]) -> Reply? {
  match (try line.utf8()).cut(' ') {
    ("ok", none) => :done
    ("ok", some(rows)) => :listing(rows)
    ("error", some(message)) => :error(message)
    else => none
  }
}
