// The daemon's end of the Unix socket. A caller that's slow or silent holds up nobody else.
import conns { Conns }
import net
import streams { LineReader }
import ./protocol { Reply, Request }

// Idle connections are closed, so that leaked ones can't shut the monitors out for good.
const limits = conns.Limits {
  max_unsent_bytes: 1 << 20,
  max_connections: 512,
  idle_timeout: 10m,
  write_timeout: 30s,
}

pub type Callers {
  listener: net.Conn,
  connections: Conns<Int>,
  readers: Map<Int, LineReader> = Map(),
  accepted_count: Int = 0,
}

// The requests that came from one caller in one read.
pub data Batch { caller: Int, requests: List<Request>, is_last: Bool }

pub fn Callers.listen(socket: Path) -> Callers {
  Callers { listener: net.listen_at(socket), connections: Conns<Int>.new(limits) }
}

pub fn Callers.wait(edit self) { @connections.wait_and_accept([@listener.id()]) }

// Returns the next batch that `wait` has found, which has to be passed to `answer`.
pub fn Callers.next(edit self) -> Batch? {
  while @connections.next() is some(event) {
    match take event {
      :accepted(connection, _) => {
        @accepted_count += 1
        if @connections.add(@accepted_count, connection) {
          @readers[@accepted_count] = LineReader.new(protocol.max_request_bytes)
        }
      }
      :data(caller, bytes) => return @read(caller, bytes, is_last: false)
      :read_closed(caller) => return @read(caller, [], is_last: true)
      :closed(caller, _) => _ = @readers.swap_remove(caller)
      :writable(_) => {}
    }
  }

  none
}

fn Callers.read(edit self, caller: Int, take bytes: List<u8>, is_last: Bool) -> Batch {
  edit reader = @readers.get(caller) else panic("a caller has a reader until it's closed")
  var requests = List<Request>()
  loop {
    has_line = reader.next_from_buffer(edit bytes, is_last) catch _ {
      requests.push(:malformed)
      continue
    }

    if not has_line { return Batch { caller, requests, is_last } }

    requests.push(Request.parse(reader.line()))
  }
}

// Sends the reply to each of the batch's requests. A caller that lets its replies pile up is
// dropped.
pub fn Callers.answer(edit self, batch: Batch, reply_to: fn(Request) -> Reply) {
  for request in batch.requests {
    match @connections.send(batch.caller, reply_to(request).line()) {
      :queued => {}
      :full => return @connections.abort(batch.caller)
      :closed => return
    }
  }

  if batch.is_last { @connections.close(batch.caller) }
}
