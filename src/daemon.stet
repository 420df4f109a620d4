// The event loop, which owns all the state.
import sockets { SignalQueue }
import tasks
import ./callers { Batch, Callers }
import ./clocks
import ./layout
import ./links { Link, State }
import ./penalty { Policy }
import ./protocol { Reply, Request }
import ./status

type Daemon {
  policy: Policy,
  mesh: List<Link>,
  positions: Map<Text, Size>,  // where each link is in `mesh`
}

// Runs until a signal arrives.
pub fn run(entries: [layout.Entry], policy: Policy, socket: Path, signals: SignalQueue) {
  var monitors = Callers.listen(socket)
  var daemon = Daemon(entries.map(entry => Link.of(entry)), policy)
  Log.line("watching {entries.size} links")

  loop {
    (_, signal) = tasks.race(() => monitors.wait(), () => signals.next())
    while monitors.next() is some(batch) {
      daemon.take_reports(batch)
      monitors.answer(batch, request => daemon.reply_to(request))
    }

    if signal is not none { break }
  }
}

fn Daemon.new(take mesh: List<Link>, policy: Policy) -> Daemon {
  var positions = Map<Text, Size>()
  for at, link in mesh { positions[link.name] = at }
  Daemon { policy, mesh, positions }
}

fn Daemon.take_reports(edit self, batch: Batch) {
  for request in batch.requests {
    if request is :report(name, state) and @positions.get(name) is some(at) { @hear(at, state) }
  }
}

fn Daemon.hear(edit self, at: Size, state: State) {
  now = clocks.uptime()
  edit link = @mesh[at]
  if not link.hear(state, @policy, now) { return }

  Log.line("{link.name}: {state.name}, penalty {link.penalty.points(@policy, now)}")
}

fn Daemon.reply_to(self, request: Request) -> Reply {
  match request {
    :report(name, _) if not @positions.has(name) => :error("the layout has no such link")
    :report(_, _) => :done
    :status => :status(status.rows(@mesh, @policy, clocks.uptime(), Clock.now()))
    :malformed => :error("expected LINK up, LINK down or status")
  }
}
