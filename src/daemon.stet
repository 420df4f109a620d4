// The event loop, which owns all the state, from its start to its stop.
part dispatch, requests

import sockets { SignalQueue }
import tasks
import unix { SignalKind }
import ./callers { Batch, Callers }
import ./clocks
import ./hook { Command, Hook, Outcome }
import ./layout
import ./links { Hearing, Link, retry_delay }
import ./monitors
import ./penalty { Policy, Uptime }
import ./plan { is_any_restore_owed, is_owed_restore }
import ./protocol { Reply, Request, bad_monitor_message }
import ./saved { Ledger }
import ./saver { Saver }
import ./silence { SilenceLog }
import ./status
import ./store { Store }
import ./sweep
import ./ways_round { cuts_nobody_off, has_way_round }
import ./words { Monitor, State }

// Waits stand still while the machine is suspended, and penalties don't.
const longest_wait = 1m

const at_once: Uptime = 0s

pub data Options { policy: Policy, socket: Path, folder: Path }

// The only way for a daemon to fail once it has started.
pub type UncleanStop = withheld(count: Int) | unsaved

UncleanStop is Shown {
  fn text(self) -> LogLine {
    match self {
      :withheld(count) => "{count} of the links may still be withheld"
      :unsaved => "the penalties couldn't be saved"
    }
  }
}

type Daemon {
  policy: Policy,
  ledger: Ledger,
  positions: Map<Text, Size>,  // where each link is in the ledger's mesh
  hook: Hook,
  saver: Saver,
  silence: SilenceLog = SilenceLog(),
  plan_at: Uptime = at_once,  // no command is due before this
  gave_way_at: Uptime = 0s,   // when a command other than a restore in the layout last had a chance
}
  claim every at, link in @ledger.mesh { @positions.get(link.name) == at }
  claim every name, at in @positions { at < @ledger.mesh.size and @ledger.mesh[at].name == name }
  claim every name, _ in @ledger.abandoned.by_name { not @positions.has(name) }

  // A link never counts as in use while the operator's command may have left it withheld.
  claim every name: Text {
    if @hook.held.has(name) {
      @positions.get(name) is some(at) and @ledger.mesh.get(at)?.service != :in_use
    }
  }

  // Whatever changes the mesh, the next plan is never put off until after a restore is owed.
  claim every time: Uptime {
    if 0s <= time < @plan_at { not is_any_restore_owed(@ledger.mesh, @policy, time) }
  }

// Runs until a signal arrives, and then restores every link.
pub fn run(entries: [layout.Entry], options: Options, take hook: Hook, signals: SignalQueue) {
  proved require entries.all_distinct(entry => entry.name), hook.held.is_empty()
  claim never uses Hook.start except [Daemon.start_next_command, Daemon.restore_all]
  claim if succeeds { Daemon.restore_all returned _ }
  claim if fails UncleanStop { Daemon.restore_all called }

  // A start that fails has run no command, and saved no penalty.
  claim if fails and not fails UncleanStop { Hook.start never called and Store.save never called }

  hook.check_program()
  var daemon = Daemon(entries, options, hook)
  clients = Callers.listen(options.socket)
  daemon.serve(clients, signals)
  daemon.restore_all()
}

fn Daemon.new(entries: [layout.Entry], options: Options, take hook: Hook) -> Daemon {
  proved require entries.all_distinct(entry => entry.name), hook.held.is_empty()

  // It starts from just what the last run left.
  claim if succeeds {
    last Store.load(_, entries) returned loaded
      and result.ledger == loaded
      and Hook.expect_strays(_, loaded.strays) called
  }

  store = Store.open(options.folder)
  ledger = store.load(entries)
  hook.expect_strays(ledger.strays)
  var positions = Map<Text, Size>()
  for at, link in ledger.mesh { positions[link.name] = at }
  Daemon { policy: options.policy, ledger, positions, hook, saver: Saver(store) }
}

fn Daemon.serve(edit self, take clients: Callers, signals: SignalQueue) {
  Log.line("watching {@ledger.mesh.size} links")
  while @run_round(edit clients, signals) is none {}
}

// Does what's due, waits, and takes in what has happened. Returns any signal that arrived.
fn Daemon.run_round(edit self, edit clients: Callers, signals: SignalQueue) -> SignalKind? {
  // It plans before it waits, and it overlooks no command's outcome and no caller's reports.
  claim before Daemon.wait_for_news { Daemon.start_next_command returned _ }
  claim before Daemon.start_next_command(_, time) {
    last clocks.uptime returned now and now == time
  }

  claim before Daemon.wait_for_news(_, _, _, time) {
    last clocks.uptime returned now and now == time
  }

  claim after Daemon.wait_for_news returned _ { Hook.outcome called }
  claim after Hook.outcome returned some(outcome) { Daemon.end_command(_, outcome) called }
  claim after Callers.next returned some(batch) { Daemon.take_reports(_, batch) called }
  claim before Daemon.take_reports(_, _, time) {
    last clocks.uptime returned latest and latest == time
  }

  claim last Callers.next returned none

  // However many callers it hears, it only saves for a withhold, for chores and for their reports.
  claim Store.save.calls.size <= 3

  // No reply is given between taking a report and the save that's due for it.
  claim before Daemon.reply_to(daemon, _, _) {
    last Daemon.save_if_due(after_save) returned _ and after_save.ledger.mesh == daemon.ledger.mesh
  }

  @silence.update(@ledger.mesh, clocks.uptime())
  @start_next_command(clocks.uptime())
  @save_if_due()

  signal = @wait_for_news(edit clients, signals, clocks.uptime())
  if @hook.outcome() is some(outcome) { @end_command(outcome) }

  // All the reports that have come share one save, however many callers sent them.
  var unanswered = List<TakenBatch>()
  while clients.next() is some(batch) {
    now = clocks.uptime()
    @silence.update(@ledger.mesh, now)  // A report may be about to end one.
    refused = @take_reports(batch, now)
    unanswered.push(TakenBatch { batch, refused })
  }

  // A command's end is saved in the next round, once the next command has started.
  if not unanswered.is_empty() { @save_if_due() }
  for taken in unanswered { @answer(taken, edit clients) }

  signal
}

fn Daemon.wait_for_news(
  edit self,
  edit clients: Callers,
  signals: SignalQueue,
  now: Uptime,
) -> SignalKind? {
  // Unless a command is running, it never asks to sleep through a time when a restore is owed.
  claim before SignalQueue.next(_, limit) {
    (old @hook).is_busy() or every time: Uptime {
      if 0s <= now <= time < now + limit {
        not is_any_restore_owed(old @ledger.mesh, old @policy, time)
      }
    }
  }

  chore_at = min(@saver.due_at, @silence.due_at)
  wake_at = if @hook.is_busy() { chore_at } else { min(@plan_at, chore_at) }
  patience = (wake_at - now).clamp(0s, longest_wait)
  (_, signal) = tasks.cancel_when_with(
    edit @hook,
    () => tasks.race(() => clients.wait(), () => signals.next(patience)),
    (edit hook) => hook.wait(),
  )

  signal
}

fn Daemon.save_if_due(edit self) {
  claim Daemon.save called or (last clocks.uptime returned now and now < old @saver.due_at)

  if clocks.uptime() >= @saver.due_at { _ = @save() }
}

// Returns whether it worked.
fn Daemon.save(edit self) -> Bool {
  claim result
    == any Store.save(_, ledger) returned _ {
      ledger.mesh == old @ledger.mesh and ledger.abandoned == old @ledger.abandoned
    }

  claim @saver.is_broken == not result

  // The next run learns of every stray that this one has yet to undo.
  claim before Store.save(_, ledger) {
    every link, stray in (old @hook).strays.by_link {
      ledger.strays.get(link) is some(limit) and limit >= stray.limit
    }
  }

  @ledger.strays = @hook.strays.limits(@ledger.mesh, @hook.timeout)
  @saver.save(@ledger, @policy)
}

// Once we've stopped, nothing would bring a link back when it's needed or its time is up.
fn Daemon.restore_all(edit self) {
  claim before Hook.start(_, command) { command.action is :restore }
  claim if succeeds {
    every link in @ledger.mesh { link.service is :in_use }
  }

  if @hook.finish() is some(outcome) { @end_command(outcome) }
  outcomes = sweep.run(edit @hook, @last_restores(), () => false)
  for outcome in outcomes { @end_command(outcome) }

  is_saved = @save()
  count = @ledger.mesh.count(link => link.service is not :in_use)
  if count > 0 { fail UncleanStop.withheld(count) }
  if not is_saved { fail UncleanStop.unsaved }
}

// The links in the layout go before those that have left it.
fn Daemon.last_restores(self) -> List<sweep.Entry> {
  var entries = List<sweep.Entry>()
  for link in @ledger.mesh {
    if link.service is :in_use { continue }

    due: sweep.Due = if link.service is :doubted(_) { :after_wait } else { :now }

    entries.push(sweep.Entry { link: link.name, due })
  }

  for link, progress in @ledger.abandoned.by_name {
    if progress is :untried { entries.push(sweep.Entry { link, due: :after_own_stray }) }
  }

  entries
}
