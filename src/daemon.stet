// The event loop, which owns all the state.
import error
import sockets { SignalQueue }
import tasks
import ./callers { Batch, Callers }
import ./clocks
import ./hook { Hook, Job, Outcome }
import ./layout
import ./links { Link, Service, State, retry_delay }
import ./penalty { Policy, Uptime }
import ./plan { Step }
import ./protocol { Reply, Request }
import ./status
import ./store { Loaded, Store }

// Waits stand still while the machine is suspended, and penalties don't.
const longest_wait = 1m

// After a reboot that loses the date, the time since the last save is lost too. So we save this
// often while a link is flapping, or repeated power cuts could keep its penalty from fading.
const checkpoint_interval = 5m

pub data Options { policy: Policy, socket: Path, folder: Path }

type Daemon {
  policy: Policy,
  mesh: List<Link>,
  positions: Map<Text, Size>,  // where each link is in `mesh`
  abandoned: List<Text>,       // links that may be withheld, and are no longer in the layout
  untried: List<Text>,         // those of them that this run has yet to try, with the next one last
  hook: Hook,
  store: Store,
  plan_at: Uptime = 0s,  // no step is due before this
  save_at: Uptime = 0s,  // nor a save before this
  is_saving_broken: Bool = false,
}

// Runs until a signal arrives, and then restores every link.
pub fn run(entries: [layout.Entry], options: Options, take command: Hook, signals: SignalQueue) {
  var daemon = Daemon(entries, options, command)
  monitors = Callers.listen(options.socket)
  daemon.serve(monitors, signals)
  daemon.restore_all()
}

fn Daemon.new(entries: [layout.Entry], options: Options, take command: Hook) -> Daemon {
  folder = Store.open(options.folder)
  Loaded { mesh, abandoned } = folder.load(entries)
  var positions = Map<Text, Size>()
  for at, link in mesh { positions[link.name] = at }
  untried = abandoned.reversed()
  Daemon {
    policy: options.policy,
    mesh,
    positions,
    abandoned,
    untried,
    hook: command,
    store: folder,
  }
}

fn Daemon.serve(edit self, take monitors: Callers, signals: SignalQueue) {
  Log.line("watching {@mesh.size} links")
  loop {
    @start_next_step()
    @save_if_due()

    patience = @time_to_wait()
    (_, signal) = tasks.cancel_when_with(
      edit @hook,
      () => tasks.race(() => monitors.wait(), () => signals.next(patience)),
      (edit command) => command.wait(),
    )

    if @hook.outcome() is some(outcome) { @end_step(outcome) }
    while monitors.next() is some(batch) {
      @take_reports(batch)
      @save_if_due()
      monitors.answer(batch, request => @reply_to(request))
    }

    if signal is not none { return }
  }
}

fn Daemon.time_to_wait(self) -> Duration {
  wake_at = if @hook.is_busy() { @save_at } else { min(@plan_at, @save_at) }
  (wake_at - clocks.uptime()).clamp(0s, longest_wait)
}

fn Daemon.start_next_step(edit self) {
  now = clocks.uptime()
  if @hook.is_busy() or now < @plan_at { return }

  planned = plan.next_step(@mesh, @policy, now)
  if planned?.action != :restore and @start_abandoned() { return }

  match planned {
    some(step) => @start_step(step)
    none => @plan_at = plan.next_deadline(@mesh, @policy, now)
  }
}

fn Daemon.start_step(edit self, step: Step) {
  now = clocks.uptime()
  previous = replace(edit @mesh[step.at].service, :unsure)

  // The next run has to know what to restore if this one is killed. A restore needs no disk.
  if step.action is :withhold and not @save() {
    @mesh[step.at].service = previous
    @plan_at = min(now + retry_delay, plan.next_deadline(@mesh, @policy, now))
    return
  }

  @hook.start(Job { action: step.action, link: @mesh[step.at].name })
}

// Starts to restore a link that has left the layout, or returns false if all have been tried. Each
// gets one try in each run, since its radio may be gone for good.
fn Daemon.start_abandoned(edit self) -> Bool {
  link = @untried.pop() else return false
  @hook.start(Job { action: :restore, link })
  true
}

fn Daemon.end_step(edit self, outcome: Outcome) {
  now = clocks.uptime()
  if @positions.get(outcome.job.link) is some(at) {
    @mesh[at].service = Service.after(outcome.job.action, outcome.is_done, now)
  } else if outcome.is_done {
    @abandoned.retain(name => name != outcome.job.link)
  }

  @note_change(now)
}

fn Daemon.finish_step(edit self) {
  if @hook.finish() is some(outcome) { @end_step(outcome) }
}

fn Daemon.note_change(edit self, now: Uptime) {
  @plan_at = now
  @save_at = now
}

fn Daemon.save_if_due(edit self) {
  if clocks.uptime() >= @save_at { _ = @save() }
}

// Returns whether it worked. A bad disk mustn't stop the daemon, which has links to restore.
fn Daemon.save(edit self) -> Bool {
  now = clocks.uptime()
  @store.save(@mesh, @abandoned) catch e {
    if not @is_saving_broken {
      Log.line("can't save, so no more links will be withheld: {e}")
    }

    @is_saving_broken = true
    @save_at = now + retry_delay
    return false
  }

  if @is_saving_broken { Log.line("saving works again") }
  @is_saving_broken = false
  is_any_flapping = @mesh.any(link => link.penalty.is_flapping(@policy, now))
  @save_at = if is_any_flapping { now + checkpoint_interval } else { forever }
  true
}

// Once we've stopped, nothing would bring a link back when it's needed or its time is up.
fn Daemon.restore_all(edit self) {
  @finish_step()
  for at in 0..@mesh.size {
    if @mesh[at].service is :in_use { continue }

    @start_step(Step { action: :restore, at })
    @finish_step()
  }

  while @start_abandoned() { @finish_step() }

  is_saved = @save()
  count = @mesh.count(link => link.service is not :in_use)
  if count > 0 {
    fail error.other("{count} of the links may still be withheld")
  }

  if not is_saved { fail error.other("the penalties couldn't be saved") }
}

fn Daemon.take_reports(edit self, batch: Batch) {
  for request in batch.requests {
    if request is :report(name, state) and @positions.get(name) is some(at) { @hear(at, state) }
  }
}

fn Daemon.hear(edit self, at: Size, state: State) {
  now = clocks.uptime()
  edit link = @mesh[at]
  if not link.hear(state, @policy, now) { return }

  Log.line("{link.name}: {state.name}, penalty {link.penalty.points(@policy, now)}")
  @note_change(now)
}

fn Daemon.reply_to(self, request: Request) -> Reply {
  match request {
    :report(name, _) if not @positions.has(name) => :error("the layout has no such link")
    :report(_, _) if @is_saving_broken => :error("the report was taken, but couldn't be saved")
    :report(_, _) => :done
    :status => :status(status.rows(@mesh, @policy, clocks.uptime(), Clock.now()))
    :malformed => :error("expected LINK up, LINK down or status")
  }
}
