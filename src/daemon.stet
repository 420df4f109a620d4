// The event loop, which owns all the state.
import sockets { SignalQueue }
import tasks
import ./callers { Batch, Callers }
import ./clocks
import ./hook { Hook, Job, Outcome }
import ./layout
import ./links { Link, State }
import ./penalty { Policy, Uptime }
import ./plan { Step }
import ./protocol { Reply, Request }
import ./status

const retry_delay = 5s

// Waits stand still while the machine is suspended, and penalties don't.
const longest_wait = 1m

type Daemon {
  policy: Policy,
  mesh: List<Link>,
  positions: Map<Text, Size>,  // where each link is in `mesh`
  hook: Hook,
  plan_at: Uptime = 0s,  // no step is due before this
}

pub data LeftWithheld { count: Int }

LeftWithheld is Shown {
  fn text(self) -> LogLine {
    "couldn't restore {@count} of the links, so they may still be withheld"
  }
}

// Runs until a signal arrives, and then restores every link.
pub fn run(
  entries: [layout.Entry],
  policy: Policy,
  take command: Hook,
  socket: Path,
  signals: SignalQueue,
) {
  var daemon = Daemon(entries.map(entry => Link.of(entry)), policy, command)
  daemon.serve(Callers.listen(socket), signals)
  daemon.restore_all()
}

fn Daemon.new(take mesh: List<Link>, policy: Policy, take command: Hook) -> Daemon {
  var positions = Map<Text, Size>()
  for at, link in mesh { positions[link.name] = at }
  Daemon { policy, mesh, positions, hook: command }
}

fn Daemon.serve(edit self, take monitors: Callers, signals: SignalQueue) {
  Log.line("watching {@mesh.size} links")
  loop {
    @start_next_step()

    patience = @time_to_wait()
    (_, signal) = tasks.cancel_when_with(
      edit @hook,
      () => tasks.race(() => monitors.wait(), () => signals.next(patience)),
      (edit command) => command.wait(),
    )

    if @hook.outcome() is some(outcome) { @end_step(outcome) }
    while monitors.next() is some(batch) {
      @take_reports(batch)
      monitors.answer(batch, request => @reply_to(request))
    }

    if signal is not none { return }
  }
}

fn Daemon.time_to_wait(self) -> Duration {
  if @hook.is_busy() { longest_wait } else { (@plan_at - clocks.uptime()).clamp(0s, longest_wait) }
}

fn Daemon.start_next_step(edit self) {
  now = clocks.uptime()
  if @hook.is_busy() or now < @plan_at { return }

  match plan.next_step(@mesh, @policy, now) {
    some(step) => @start_step(step)
    none => @plan_at = plan.next_deadline(@mesh, @policy, now)
  }
}

fn Daemon.start_step(edit self, step: Step) {
  @mesh[step.at].service = :unsure
  @hook.start(Job { action: step.action, link: @mesh[step.at].name })
}

fn Daemon.end_step(edit self, outcome: Outcome) {
  now = clocks.uptime()
  @mesh[@positions[outcome.job.link]].service = match outcome.job.action {
    action if not outcome.is_done => :failed(action, now + retry_delay)
    :withhold => :withheld
    :restore => :in_use
  }

  @plan_at = now
}

// Once we've stopped, nothing would bring a link back when it's needed or its time is up.
fn Daemon.restore_all(edit self) {
  if @hook.finish() is some(outcome) { @end_step(outcome) }
  for at in 0..@mesh.size {
    if @mesh[at].service is :in_use { continue }

    @start_step(Step { action: :restore, at })
    if @hook.finish() is some(outcome) { @end_step(outcome) }
  }

  count = @mesh.count(link => link.service is not :in_use)
  if count > 0 { fail LeftWithheld { count } }
}

fn Daemon.take_reports(edit self, batch: Batch) {
  for request in batch.requests {
    if request is :report(name, state) and @positions.get(name) is some(at) { @hear(at, state) }
  }
}

fn Daemon.hear(edit self, at: Size, state: State) {
  now = clocks.uptime()
  edit link = @mesh[at]
  if not link.hear(state, @policy, now) { return }

  Log.line("{link.name}: {state.name}, penalty {link.penalty.points(@policy, now)}")
  @plan_at = now
}

fn Daemon.reply_to(self, request: Request) -> Reply {
  match request {
    :report(name, _) if not @positions.has(name) => :error("the layout has no such link")
    :report(_, _) => :done
    :status => :status(status.rows(@mesh, @policy, clocks.uptime(), Clock.now()))
    :malformed => :error("expected LINK up, LINK down or status")
  }
}
