// The daemon's end of the Unix socket. A caller that's slow or silent holds up nobody else.
import conns { Conns }
import net
import streams { LineReader }
import tasks
import ./protocol { Reply, Request }

type Caller { reader: LineReader, heard_at: MonotonicTime }

pub type Callers {
  listener: net.Conn,
  place_count: Size,
  connections: Conns<Int>,
  callers: Map<Int, Caller> = Map(),
  accepted_count: Int = 0,
  arrival_count: Int = 0,  // since the latest wait
  read_count: Int = 0,     // likewise
}

// The requests that came from one caller in one read.
pub data Batch { caller: Int, requests: List<Request>, is_last: Bool }

pub fn Callers.listen(socket: Path, place_count: Size = 512) -> Callers {
  // There's room for one more connection, so that a new caller can come in and displace another.
  limits = conns.Limits {
    max_unsent_bytes: 1 << 20,
    max_connections: place_count + 1,
    idle_timeout: 10m,
    write_timeout: 30s,
  }

  Callers { listener: net.listen_at(socket), place_count, connections: Conns<Int>.new(limits) }
}

pub fn Callers.wait(edit self) {
  (@arrival_count, @read_count) = (0, 0)
  @connections.wait_and_accept([@listener.id()])
}

// Returns the next batch that `wait` has found, which has to be passed to `answer`.
pub fn Callers.next(edit self) -> Batch? {
  while (@connections.next() else @next_arrival()) is some(event) {
    match take event {
      :accepted(connection, _) => @admit(connection)
      :data(caller, bytes) => return @read(caller, bytes, is_last: false)
      :read_closed(caller) => return @read(caller, [], is_last: true)
      :closed(caller, _) => _ = @callers.swap_remove(caller)
      :writable(_) => {}
    }
  }

  none
}

// A wait only lets in one caller. Those behind it come in too, so that the next wait reads them all
// and they share a save. They take at most half of the places whose callers aren't owed a reply, so
// that nobody is displaced between being let in and being answered.
fn Callers.next_arrival(self) -> conns.Event<Int>? {
  if not (0 < @arrival_count < (@place_count - @read_count) / 2) { return none }

  // This only takes one that's already there.
  accepted = tasks.cancel_when(() => Net.accept(@listener), () => { _ = tasks.sleep(0s) })
  :ok(connection) = take accepted else return none
  :accepted(connection, @listener.id())
}

fn Callers.admit(edit self, take connection: net.Conn) {
  @arrival_count += 1
  @accepted_count += 1
  if not @connections.add(@accepted_count, connection) { return }

  if @callers.size >= @place_count
      and @callers.keys().min_by(id => (@callers[id].heard_at, id)) is some(idlest) {
    @connections.abort(idlest)
  }

  reader = LineReader.new(protocol.max_request_bytes)
  @callers[@accepted_count] = Caller { reader, heard_at: Clock.monotonic() }
}

fn Callers.read(edit self, caller: Int, take bytes: List<u8>, is_last: Bool) -> Batch {
  @read_count += 1
  edit known = @callers.get(caller) else panic("a caller is known until it's closed")
  known.heard_at = Clock.monotonic()
  edit reader = known.reader
  var requests = List<Request>()
  loop {
    has_line = reader.next_from_buffer(edit bytes, is_last) catch _ {
      requests.push(:malformed)
      continue
    }

    if not has_line { return Batch { caller, requests, is_last } }

    requests.push(Request.parse(reader.line()))
  }
}

// Sends the reply to each of the batch's requests, which `reply_to` is given by position. A caller
// that lets its replies pile up is dropped.
pub fn Callers.answer(edit self, batch: Batch, reply_to: fn(Size) -> Reply) {
  for at in 0..batch.requests.size {
    match @connections.send(batch.caller, reply_to(at).line()) {
      :queued => {}
      :full => return @connections.abort(batch.caller)
      :closed => return
    }
  }

  if batch.is_last { @connections.close(batch.caller) }
}
