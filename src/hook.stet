// Runs the operator's command, as `PROGRAM withhold LINK` or `PROGRAM restore LINK`. Only one runs
// at a time, since it may well edit a file that all the links share.
import children { Children }
import cli
import error
import exec { any_argument }
import system
import tasks
import ./clocks
import ./links { Action, Service }
import ./penalty { Uptime }
import ./recorder { Recorder }
import ./strays { Limits, Strays }

pub type Hook {
  program: cli.Setting,
  pub readonly timeout: Duration,
  running: Children<Command>,
  started_at: Uptime = 0s,  // just before the latest command
  recorder: Recorder,
  pub readonly strays: Strays = Strays(),

  // The links for which a withhold has started, and no restore has succeeded since it had to end.
  pub readonly held: ProofOnly<SpecSet<Text>> = proof_only(SpecSet<Text>()),
}

// One run of the operator's program.
pub data Command { action: Action, link: Text }

// What a command that has ended has done to its link.
pub data Outcome { link: Text, service: Service }

pub fn Hook.new(program: cli.Setting, timeout: Duration) -> Hook {
  Hook {
    program,
    timeout,
    running: Children<Command>.new(max_queued_bytes: 0),
    recorder: Recorder(),
  }
}

// Fails if the program could never be started. The limits deny one that the daemon could overwrite.
pub fn Hook.check_program(self) {
  program = @program.setting()
  exec.check_exists("{program}") catch problem {
    hint: LogLine = if problem is :denied {
      ". It has to be an executable file outside the --state folder"
    } else {
      ""
    }

    fail error.other("can't run {@program.text()}: {problem}{hint}")
  }
}

// Takes over the strays that the last run may have left.
pub fn Hook.expect_strays(edit self, limits: Limits) {
  claim every link, limit in limits {
    last clocks.uptime returned now and @strays.end(link) is some(end) and end >= now + limit
  }

  now = clocks.uptime()
  for link, limit in limits { @strays.add(link, limit, now) }
}

// Waits until every stray must have ended.
pub fn Hook.outwait_strays(self) {
  for link, stray in @strays.by_link {
    if clocks.uptime() < stray.ends_at { Log.line("{link}: waiting for a stray withhold to end") }
    while clocks.uptime() < stray.ends_at {
      if tasks.sleep(stray.ends_at - clocks.uptime()) is not :woke { return }
    }
  }
}

pub fn Hook.is_busy(self) -> Bool { not @running.is_empty() }

pub fn Hook.start(edit self, command: Command) {
  require not @is_busy()
  claim every link: Text {
    @held.has(link) == ((old @held).has(link) or command == Command { action: :withhold, link })
  }

  // A restore never seems to have started later than it did.
  claim last clocks.uptime returned now and @started_at == now
  claim before clocks.uptime { exec.start.calls.size == exec.start_detached.calls.size }

  // The program is started once, and watched as this command, with the time limit. Its arguments
  // are only tested. The only other start is its recorder's, which is detached.
  claim exec.start.calls.size == 1 + exec.start_detached.calls.size
  claim exec.start_detached.calls.size <= 1
  claim any Children<Command>.add(_, key, _, limit, _) returned _ {
    key == command and limit == @timeout
  }

  // If a command is cut short, the process that tracks it kills all that it started, which could
  // otherwise withhold the link after we've restored it. If the tracker is killed too, that may run
  // on as a stray. A command that ends by itself may leave a service running, as ifup does.
  options = exec.Start {
    group: :tree_until_exit,
    output: @recorder.begin(),
    error: :same_as_output,
    input_permit: exec.any_input(),  // It gets no input, but any pipe of ours needs this.
  }

  program = @program.setting()
  @started_at = clocks.uptime()
  started = exec.start(
    "{program} {any_argument(command.action.name)} {any_argument(command.link)}",
    options,
  )
  _ = @running.add(command, started, @timeout, exec.StopOptions { grace: 1s })
  if command.action is :withhold { @held = proof_only(@held.with_key(command.link)) }
}

// Waits for the command to end, or to be canceled.
pub fn Hook.wait(edit self) { @running.wait() }

// Returns how the command ended, if `wait` has seen it end.
pub fn Hook.outcome(edit self) -> Outcome? {
  // A command has only succeeded if it exited with 0.
  claim if result is some(outcome) {
    last Children<Command>.next returned some(:exited(command, run))
      and last clocks.uptime returned now
      and outcome.link == command.link
      and outcome.service
        == Service.after(command.action, run.status is :exited(0), @strays.end(command.link), now)
  }

  // A withhold that's killed gets all of the timeout to end in.
  claim after Children<Command>.next returned some(:exited(command, run)) {
    if command.action is :withhold and run.status is :killed(_) {
      last clocks.uptime returned now
        and @strays.end(command.link) is some(end)
        and end >= now + @timeout
    }
  }

  // A stray is only forgotten for a restore of its link that started after its end, and succeeded.
  claim every link, stray in (old @strays).by_link {
    (@strays.end(link) is some(end) and end >= stray.ends_at)
      or (result == Outcome { link, service: :in_use } and stray.ends_at <= @started_at)
  }

  claim every link: Text {
    @held.has(link) == ((old @held).has(link) and result != Outcome { link, service: :in_use })
  }

  :exited(command, run) = try @running.next() else panic("the command has no pipes")
  Command { action, link } = command
  @report_end(command, run.status)

  now = clocks.uptime()
  @track_strays(command, run.status, now)
  service = Service.after(action, run.status is :exited(0), @strays.end(link), now)
  if service is :in_use { @held = proof_only(@held.without(link)) }
  if service is :doubted(_) {
    Log.line("{link}: a stray withhold may undo that, so it needs another restore")
  }

  Outcome { link, service }
}

// Logs how the command ended. Its output is printed if it succeeded, and logged if it didn't.
fn Hook.report_end(edit self, command: Command, status: exec.ExitStatus) {
  Log.line("{command.link}: {command.action.name} {describe(status)}")
  output = @recorder.end(if status is :exited(0) { :print } else { :send_back })
  for line in output.utf8_lossy().lines() {
    Log.line("{command.link}: {command.action.name} printed: {system.unquoted_line(line)}")
  }
}

fn Hook.track_strays(edit self, command: Command, status: exec.ExitStatus, now: Uptime) {
  match (command.action, status) {
    // The process that tracks a command may be the one that was killed, or failed as it started.
    (:withhold, :killed(_) | :failed(_)) => @strays.add(command.link, @timeout, now)
    (:restore, :exited(0)) => @strays.undo(command.link, @started_at)
    else => {}
  }
}

// Waits for the command, if one is running, and returns how it ended.
pub fn Hook.finish(edit self) -> Outcome? {
  if @is_busy() { @wait() }
  @outcome()
}

fn describe(status: exec.ExitStatus) -> LogLine {
  match status {
    :exited(0) => "done"
    :exited(code) => "failed with exit code {code}"
    :killed(signal) => "was killed by signal {signal}"
    :timed_out => "took too long"
    :needs_terminal => "needed a terminal"
    :too_large | :canceled => "was stopped"
    :not_runnable => "didn't start, as --run isn't a program that can be run"
    :failed(e) => "didn't start: {e}"
  }
}
