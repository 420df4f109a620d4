// The event loop, which owns all the state.
import sockets { SignalQueue }
import tasks
import unix { SignalKind }
import ./callers { Batch, Callers }
import ./clocks
import ./ways_round { cuts_nobody_off, has_way_round }
import ./hook { Hook, Command, Outcome }
import ./layout
import ./links { Hearing, Link, Service, retry_delay }
import ./monitors
import ./penalty { Policy, Uptime }
import ./plan { is_any_restore_owed, is_owed_restore }
import ./protocol { Reply, Request, bad_monitor_message }
import ./saved { Ledger }
import ./saver { Saver }
import ./silence { SilenceLog }
import ./status
import ./store { Store }
import ./sweep
import ./words { Monitor, State }

// Waits stand still while the machine is suspended, and penalties don't.
const longest_wait = 1m

const at_once: Uptime = 0s

pub data Options { policy: Policy, socket: Path, folder: Path }

// The only way for a daemon to fail once it has started.
pub type UncleanStop = withheld(count: Int) | unsaved

UncleanStop is Shown {
  fn text(self) -> LogLine {
    match self {
      :withheld(count) => "{count} of the links may still be withheld"
      :unsaved => "the penalties couldn't be saved"
    }
  }
}

type Daemon {
  policy: Policy,
  ledger: Ledger,
  positions: Map<Text, Size>,  // where each link is in the ledger's mesh
  hook: Hook,
  saver: Saver,
  silence: SilenceLog = SilenceLog(),
  plan_at: Uptime = at_once,  // no command is due before this
  gave_way_at: Uptime = 0s,   // when a command other than a restore in the layout last had a chance
}
  claim every at, link in @ledger.mesh { @positions.get(link.name) == at }
  claim every name, at in @positions { at < @ledger.mesh.size and @ledger.mesh[at].name == name }
  claim every name, _ in @ledger.abandoned.by_name { not @positions.has(name) }

  // A link never counts as in use while the operator's command may have left it withheld.
  claim every name: Text {
    if @hook.held.has(name) {
      @positions.get(name) is some(at) and @ledger.mesh.get(at)?.service != :in_use
    }
  }

  // Whatever changes the mesh, the next plan is never put off until after a restore is owed.
  claim every time: Uptime {
    if 0s <= time < @plan_at { not is_any_restore_owed(@ledger.mesh, @policy, time) }
  }

// Runs until a signal arrives, and then restores every link.
pub fn run(entries: [layout.Entry], options: Options, take hook: Hook, signals: SignalQueue) {
  proved require entries.all_distinct(entry => entry.name), hook.held.is_empty()
  claim never uses Hook.start except [Daemon.start_next_command, Daemon.restore_all]
  claim if succeeds { Daemon.restore_all returned _ }
  claim if fails UncleanStop { Daemon.restore_all called }

  // A start that fails has run no command, and saved no penalty.
  claim if fails and not fails UncleanStop { Hook.start never called and Store.save never called }

  hook.check_program()
  var daemon = Daemon(entries, options, hook)
  clients = Callers.listen(options.socket)
  daemon.serve(clients, signals)
  daemon.restore_all()
}

fn Daemon.new(entries: [layout.Entry], options: Options, take hook: Hook) -> Daemon {
  proved require entries.all_distinct(entry => entry.name), hook.held.is_empty()

  // It starts from just what the last run left.
  claim if succeeds {
    last Store.load(_, entries) returned loaded
      and result.ledger == loaded
      and Hook.expect_strays(_, loaded.strays) called
  }

  store = Store.open(options.folder)
  ledger = store.load(entries)
  hook.expect_strays(ledger.strays)
  var positions = Map<Text, Size>()
  for at, link in ledger.mesh { positions[link.name] = at }
  Daemon { policy: options.policy, ledger, positions, hook, saver: Saver(store) }
}

fn Daemon.serve(edit self, take clients: Callers, signals: SignalQueue) {
  Log.line("watching {@ledger.mesh.size} links")
  while @run_round(edit clients, signals) is none {}
}

// Does what's due, waits, and takes in what has happened. Returns any signal that arrived.
fn Daemon.run_round(edit self, edit clients: Callers, signals: SignalQueue) -> SignalKind? {
  // It plans before it waits, and it overlooks no command's outcome and no caller's reports.
  claim before Daemon.wait_for_news { Daemon.start_next_command returned _ }
  claim before Daemon.start_next_command(_, time) {
    last clocks.uptime returned now and now == time
  }

  claim before Daemon.wait_for_news(_, _, _, time) {
    last clocks.uptime returned now and now == time
  }

  claim after Daemon.wait_for_news returned _ { Hook.outcome called }
  claim after Hook.outcome returned some(outcome) { Daemon.end_command(_, outcome) called }
  claim after Callers.next returned some(batch) { Daemon.take_reports(_, batch) called }
  claim before Daemon.take_reports(_, _, time) {
    last clocks.uptime returned latest and latest == time
  }

  claim last Callers.next returned none

  // However many callers it hears, it only saves for a withhold, for chores and for their reports.
  claim Store.save.calls.size <= 3

  // No reply is given between taking a report and the save that's due for it.
  claim before Daemon.reply_to(daemon, _, _) {
    last Daemon.save_if_due(after_save) returned _ and after_save.ledger.mesh == daemon.ledger.mesh
  }

  @silence.update(@ledger.mesh, clocks.uptime())
  @start_next_command(clocks.uptime())
  @save_if_due()

  signal = @wait_for_news(edit clients, signals, clocks.uptime())
  if @hook.outcome() is some(outcome) { @end_command(outcome) }

  // All the reports that have come share one save, however many callers sent them.
  var unanswered = List<TakenBatch>()
  while clients.next() is some(batch) {
    now = clocks.uptime()
    @silence.update(@ledger.mesh, now)  // A report may be about to end one.
    refused = @take_reports(batch, now)
    unanswered.push(TakenBatch { batch, refused })
  }

  // A command's end is saved in the next round, once the next command has started.
  if not unanswered.is_empty() { @save_if_due() }
  for taken in unanswered { @answer(taken, edit clients) }

  signal
}

fn Daemon.wait_for_news(
  edit self,
  edit clients: Callers,
  signals: SignalQueue,
  now: Uptime,
) -> SignalKind? {
  // Unless a command is running, it never asks to sleep through a time when a restore is owed.
  claim before SignalQueue.next(_, limit) {
    (old @hook).is_busy() or every time: Uptime {
      if 0s <= now <= time < now + limit {
        not is_any_restore_owed(old @ledger.mesh, old @policy, time)
      }
    }
  }

  chore_at = min(@saver.due_at, @silence.due_at)
  wake_at = if @hook.is_busy() { chore_at } else { min(@plan_at, chore_at) }
  patience = (wake_at - now).clamp(0s, longest_wait)
  (_, signal) = tasks.cancel_when_with(
    edit @hook,
    () => tasks.race(() => clients.wait(), () => signals.next(patience)),
    (edit hook) => hook.wait(),
  )

  signal
}

fn Daemon.start_next_command(edit self, now: Uptime) {
  // If a restore is owed, some command starts unless one is running, even if the disk has failed.
  claim if not (old @hook).is_busy()
      and now >= 0s
      and is_any_restore_owed(old @ledger.mesh, @policy, now) {
    Hook.start returned _
  }

  // It's a restore in the layout, if the owed one is a first try or has already given way once.
  claim every at, link in old @ledger.mesh {
    if not (old @hook).is_busy()
        and now >= 0s
        and is_owed_restore(old @ledger.mesh, at, @policy, now)
        and not plan.must_give_way(link, old @gave_way_at) {
      any Hook.start(_, command) returned _ {
        command.action is :restore and @positions.has(command.link)
      }
    }
  }

  claim @gave_way_at == old @gave_way_at or @gave_way_at == now
  claim if plan.next_withhold called or Daemon.start_abandoned called { @gave_way_at == now }

  // It asks the planner when that's due, and only a failed save or a way round that has gone
  // silent meanwhile keeps it from starting a withhold.
  claim if not (old @hook).is_busy() and now >= old @plan_at {
    Hook.start called or plan.next_withhold called
  }

  claim after plan.next_withhold returned some(at) {
    Hook.start called
      or Store.save failed _
      or (last clocks.uptime returned later and not cuts_nobody_off(old @ledger.mesh, at, later))
  }

  // It's a planned command, on the planned link, or the restore of one that has left the layout.
  claim before Hook.start(_, command) {
    match command.action {
      :withhold => last plan.next_withhold(old @ledger.mesh, old @policy, now) returned some(at)
        and command.link == (old @ledger.mesh).get(at)?.name
      :restore => (old @ledger.abandoned).by_name.get(command.link) == :untried
        or (last plan.next_restore(old @ledger.mesh, old @policy, now) returned some(at)
          and command.link == (old @ledger.mesh).get(at)?.name)
    }
  }

  if @hook.is_busy() or now < @plan_at { return }

  restore = plan.next_restore(@ledger.mesh, @policy, now)
  if restore is some(at) and not plan.must_give_way(@ledger.mesh[at], @gave_way_at) {
    return @start_restore(at)
  }

  @gave_way_at = now
  if @start_abandoned(now) { return }

  withhold = plan.next_withhold(@ledger.mesh, @policy, now)
  if withhold is some(at) and @start_withhold(at) { return }
  if restore is some(at) { return @start_restore(at) }

  deadline = min(
    plan.next_deadline(@ledger.mesh, @policy, now),
    @ledger.abandoned.next_ready_at(@hook.strays),
  )
  @plan_at = if withhold is none { deadline } else { min(now + retry_delay, deadline) }
}

fn Daemon.start_restore(edit self, at: Size) {
  @plan_at = at_once
  @ledger.mesh[at].service = :unsure
  @hook.start(Command { action: :restore, link: @ledger.mesh[at].name })
}

// Returns whether it started.
fn Daemon.start_withhold(edit self, at: Size) -> Bool {
  // `--min-hold` counts from when the command has started, unless it's a retry.
  claim after Hook.start returned _ {
    (old @ledger.mesh).get(at)?.service is some(:failed(:withhold, _)) or clocks.uptime called
  }

  claim @ledger.mesh.size == (old @ledger.mesh).size and every other, link in old @ledger.mesh {
    if result and other == at and link.service is not :failed(:withhold, _) {
      last clocks.uptime returned now and @ledger.mesh[other].withheld_at == now
    } else {
      @ledger.mesh[other].withheld_at == link.withheld_at
    }
  }

  @plan_at = at_once
  previous = replace(edit @ledger.mesh[at].service, :withholding)

  // The next run has to know what to restore if this one is killed. Planning and saving take time,
  // in which the way round may have gone silent.
  if not @save() or not has_way_round(@ledger.mesh, at, clocks.uptime()) {
    @ledger.mesh[at].service = previous
    return false
  }

  @hook.start(Command { action: :withhold, link: @ledger.mesh[at].name })
  if previous is not :failed(:withhold, _) { @ledger.mesh[at].withheld_at = clocks.uptime() }
  true
}

// Starts to restore a link that has left the layout, or returns false if none is ready for its try.
fn Daemon.start_abandoned(edit self, now: Uptime) -> Bool {
  link = @ledger.abandoned.take_ready(@hook.strays, now) else return false
  @hook.start(Command { action: :restore, link })
  true
}

fn Daemon.end_command(edit self, outcome: Outcome) {
  proved require if outcome.service is :in_use { not @hook.held.has(outcome.link) }

  // The outcome is recorded for the command's own link, and then planned on and saved.
  claim @ledger.mesh.size == (old @ledger.mesh).size and every at, link in old @ledger.mesh {
    @ledger.mesh[at]
      == if link.name == outcome.link { Link { ..link, service: outcome.service } } else { link }
  }

  claim every name, _ in (old @ledger.abandoned).by_name {
    @ledger.abandoned.has(name) == not (outcome.service is :in_use and name == outcome.link)
  }

  claim @plan_at == at_once and @saver.due_at == at_once

  if @positions.get(outcome.link) is some(at) {
    @ledger.mesh[at].service = outcome.service
  } else if outcome.service is :in_use {
    @ledger.abandoned.remove(outcome.link)
  }

  @plan_at = at_once
  @saver.note_change()
}

fn Daemon.save_if_due(edit self) {
  claim Daemon.save called or (last clocks.uptime returned now and now < old @saver.due_at)

  if clocks.uptime() >= @saver.due_at { _ = @save() }
}

// Returns whether it worked.
fn Daemon.save(edit self) -> Bool {
  claim result
    == any Store.save(_, ledger) returned _ {
      ledger.mesh == old @ledger.mesh and ledger.abandoned == old @ledger.abandoned
    }

  claim @saver.is_broken == not result

  // The next run learns of every stray that this one has yet to undo.
  claim before Store.save(_, ledger) {
    every link, stray in (old @hook).strays.by_link {
      ledger.strays.get(link) is some(limit) and limit >= stray.limit
    }
  }

  @ledger.strays = @hook.strays.limits(@ledger.mesh, @hook.timeout)
  @saver.save(@ledger, @policy)
}

// Once we've stopped, nothing would bring a link back when it's needed or its time is up.
fn Daemon.restore_all(edit self) {
  claim before Hook.start(_, command) { command.action is :restore }
  claim if succeeds {
    every link in @ledger.mesh { link.service is :in_use }
  }

  if @hook.finish() is some(outcome) { @end_command(outcome) }
  outcomes = sweep.run(edit @hook, @last_restores(), () => false)
  for outcome in outcomes { @end_command(outcome) }

  is_saved = @save()
  count = @ledger.mesh.count(link => link.service is not :in_use)
  if count > 0 { fail UncleanStop.withheld(count) }
  if not is_saved { fail UncleanStop.unsaved }
}

// The links in the layout go before those that have left it.
fn Daemon.last_restores(self) -> List<sweep.Entry> {
  var entries = List<sweep.Entry>()
  for link in @ledger.mesh {
    if link.service is :in_use { continue }

    due: sweep.Due = if link.service is :doubted(_) { :after_wait } else { :now }

    entries.push(sweep.Entry { link: link.name, due })
  }

  for link, progress in @ledger.abandoned.by_name {
    if progress is :untried { entries.push(sweep.Entry { link, due: :after_own_stray }) }
  }

  entries
}

// A batch whose reports have been taken, and whose replies wait for the save.
data TakenBatch {
  batch: Batch,
  refused: Set<Size>,  // the positions of the reports that a link had no room for
}

// Returns the positions of the requests that a link had no room for.
fn Daemon.take_reports(edit self, batch: Batch, now: Uptime) -> Set<Size> {
  // Every report goes to the link that it names, and no other link is touched.
  claim every request in batch.requests {
    if request is :report(monitor, name, state) and (old @positions).get(name) is some(at) {
      Daemon.hear(_, at, monitor, state, now) called
    }
  }

  claim before Daemon.hear(daemon, at, monitor, state, time) {
    time == now
      and at < daemon.ledger.mesh.size
      and batch.requests.has(:report(monitor, daemon.ledger.mesh[at].name, state))
  }

  var refused = Set<Size>()
  for number, request in batch.requests {
    :report(monitor, name, state) = request else continue
    at = @positions.get(name) else continue
    if @hear(at, monitor, state, now) is :refused { refused.add(number) }
  }

  refused
}

fn Daemon.hear(edit self, at: Size, monitor: Monitor, state: State, now: Uptime) -> Hearing {
  // The link hears the report once, and any news is planned on and saved.
  claim Link.hear.calls.size == 1
  claim before Link.hear(link, sender, heard, policy, time) {
    (old @ledger.mesh).get(at) == link
      and sender == monitor
      and heard == state
      and policy == old @policy
      and time == now
  }

  claim every Link.hear(link) returned _ {
    @ledger.mesh == (old @ledger.mesh).with_item_at(at, link)
  }

  claim last Link.hear returned hearing and hearing == result
  claim if result is :news { @plan_at == at_once and @saver.due_at == at_once }

  edit link = @ledger.mesh[at]
  hearing = link.hear(monitor, state, @policy, now)
  if hearing is not :news { return hearing }

  points = link.penalty.points(@policy, now)
  match monitor {
    some(name) => Log.line("{link.name}: {state.name} from {name}, penalty {points}")
    none => Log.line("{link.name}: {state.name}, penalty {points}")
  }

  @plan_at = at_once
  @saver.note_change()
  @silence.note_change()
  :news
}

fn Daemon.answer(self, taken: TakenBatch, edit clients: Callers) {
  clients.answer(taken.batch, at => @reply_to(taken.batch.requests[at], taken.refused.has(at)))
}

fn Daemon.reply_to(self, request: Request, is_refused: Bool) -> Reply {
  match request {
    :report(_, name, _) if not @positions.has(name) => :error("the layout has no such link")
    :report(_, _, _) if is_refused => :error("eight other monitors have this link down")
    :report(_, _, _) if @saver.is_broken => :error("the report was taken, but couldn't be saved")
    :report(_, _, _) => :done
    :status => Reply.of_rows(status.rows(@ledger.mesh, @policy, clocks.uptime(), Clock.now()))
    :monitors => Reply.of_rows(monitors.rows(@ledger.mesh, clocks.uptime()))
    :bad_monitor => :error(bad_monitor_message)
    :malformed => :error("expected [from MONITOR] LINK up or down, status or monitors")
  }
}
