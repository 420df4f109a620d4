// calm serve | report | status | monitors
//
// Reads the command line, and starts the daemon or talks to it.
import cli
import io
import json
import serving
import sockets
import tasks
import ./client
import ./clocks
import ./daemon { UncleanStop }
import ./hook { Hook }
import ./layout
import ./monitors
import ./penalty { Period, Policy, Threshold, usual_policy }
import ./recorder
import ./recovery
import ./status
import ./store { Store }
import ./ways_round { cuts_nobody_off }
import ./words { State }

// A link is never withheld until the disk says that it may be, and the status knows of it.
claim before Hook.start(_, command) {
  command.action is :restore
    or (last Store.save(_, ledger) returned _
      and ledger.mesh.any(link => link.name == command.link and link.service is :withholding))
}

// Nor until the disk says how long it may take, in case it outlives a kill.
claim before Hook.start(hook, command) {
  command.action is :restore
    or (last Store.save(_, ledger) returned _
      and ledger.strays.get(command.link) is some(limit)
      and limit >= hook.timeout)
}

// A withhold only starts if other links, which are still up and in use, join the link's ends.
claim before Hook.start(_, command) {
  command.action is :restore
    or (last Store.save(_, ledger) returned _
      and last clocks.uptime returned now
      and any at in 0..ledger.mesh.size {
        ledger.mesh[at].name == command.link and cuts_nobody_off(ledger.mesh, at, now)
      })
}

// No command can get round those rules.
claim never uses Exec.spawn except [Hook.start]

// Withholds flapping radio links from a mesh, unless that would cut somebody off.
type Calm =
  | serve(Serve)       // run the daemon
  | report(Report)     // tell the daemon that a link is up or down
  | status(Listing)    // list the links, and when each withheld one should return
  | monitors(Listing)  // list each monitor's last word on each link
  | record             // used by `serve`, to take a command's output

data Serve {
  socket: cli.File,                                   // the Unix socket to listen on
  layout: cli.File,                                   // has a line LINK PLACE PLACE for each link
  state: cli.File,                                    // the folder to keep penalties in
  run: cli.Setting,                                   // is given `withhold LINK` or `restore LINK`
  timeout: Period = 10s,                              // how long that program may take
  half_life: Period = usual_policy.half_life,         // how long a penalty takes to fade by half
  withhold_at: Threshold = usual_policy.withhold_at,  // withhold at this penalty; a drop adds 1000
  restore_at: Threshold = usual_policy.restore_at,    // restore once it has faded to this
  max_hold: Period = usual_policy.max_hold,           // or this long after the last drop
  min_hold: Period?,                                  // keep a withheld link out at least this long
  stale_after: Period = usual_policy.stale_after,     // how long a report of up lasts
}

data Report {
  socket: cli.File,  // the daemon's socket
  from: Text?,       // the name of the monitor that's reporting
  link: Text,
  state: State,
}

data Listing {
  socket: cli.File,  // the daemon's socket
  json: Bool,        // print JSON, and not a table
}

Calm is cli.Cli

Serve is cli.Cli {
  socket as "--socket PATH"
  layout as "--layout FILE"
  state as "--state FOLDER"
  run as "--run PROGRAM"
}

Report is cli.Cli {
  socket as "--socket PATH"
  from as "--from MONITOR"
  link as "LINK"
  state as "STATE"
}

Listing is cli.Cli { socket as "--socket PATH" }

// While this runs, log lines that aren't read in time are dropped. It needs a task of its own,
// since a command that's started from a serving task loses its variables and can't use sudo.
fn keep_log_from_blocking() {
  _serving = serving.begin()
  _ = tasks.sleep(forever)
}

// Runs work that has links to restore, so neither a signal nor the log may end it or hold it up.
fn undisturbed<E>(work: fn(sockets.SignalQueue) fails E) {
  sockets.receive_signals(
    [:term, :int, :hup],
    signals => tasks.cancel_when(() => work(signals), keep_log_from_blocking),
  )
}

fn run_daemon(options: Serve) {
  entries = layout.parse(io.read_text(options.layout.path()))
  policy = Policy {
    half_life: options.half_life,
    withhold_at: options.withhold_at,
    restore_at: options.restore_at,
    max_hold: options.max_hold,
    min_hold: options.min_hold,
    stale_after: options.stale_after,
  }

  daemon_options = daemon.Options {
    policy,
    socket: options.socket.path(),
    folder: options.state.path(),
  }

  undisturbed(
    signals => daemon.run(entries, daemon_options, Hook(options.run, options.timeout), signals)
  )
}

fn give_up(options: Serve, problem: LogLine) {
  // The limits can't tell which option a path is from if a closure looks it up.
  folder = options.state.path()
  socket = options.socket.path()
  undisturbed(_ => {
    Log.line("calm: {problem}")
    recovery.restore_withheld(folder, socket, Hook(options.run, options.timeout))
  })
}

fn serve(options: Serve) -> u8 {
  // Either the daemon ran until it was stopped, or its start failed and links were seen to.
  claim daemon.run returned _
    or daemon.run failed UncleanStop
    or (recovery.restore_withheld called and result == 1)

  // A write there could keep it waiting, or be cut short and change its exit code.
  claim never uses Stdout

  run_daemon(options) catch e {
    if e is UncleanStop(problem) { return io.report(1, "calm: {problem}") }

    give_up(options, "{e}")
    return 1
  }

  0
}

fn print_status(options: Listing) {
  rows = client.fetch<status.Row>(options.socket.path(), "status")
  io.write_stdout(if options.json { "{json.encode(rows)}\n" } else { status.as_table(rows) })
}

fn print_monitors(options: Listing) {
  rows = client.fetch<monitors.Row>(options.socket.path(), "monitors")
  io.write_stdout(if options.json { "{json.encode(rows)}\n" } else { monitors.as_table(rows) })
}

fn run(subcommand: Calm) -> u8 {
  match subcommand {
    :serve(options) => return serve(options)
    :report(options) =>
      client.report(options.socket.path(), options.from, options.link, options.state)
    :status(options) => print_status(options)
    :monitors(options) => print_monitors(options)
    :record => recorder.record()
  }

  0
}

fn main() -> u8 {
  subcommand = cli.read<Calm>("calm") catch e { return cli.report(e) }

  // As a `where` on Serve, this would hide from the limits which option each path is from.
  if subcommand is :serve(options) and options.restore_at >= options.withhold_at {
    return cli.report(cli.invalid("calm", "--restore-at has to be below --withhold-at"))
  }

  run(subcommand) catch e { io.report(1, "calm: {e}") }
}
