// Takes all that a command prints, and keeps the end of it. Each command gets a process of its own
// for that, which is always ready to read, and lasts as long as any service that the command leaves
// running. The daemon can promise neither, and a file would need room on the disk. The process also
// does the writing to standard output, since a write that's cut short changes its writer's exit
// code.
import exec { ChildId }
import io
import net
import tasks
import unix { Stderr }

const kept_bytes = 4096

// What to do with the end of a command's output. The mark also says that the command has ended,
// which the end of the pipe can't, since a service may hold that open.
pub table Order | mark: Str {
  print         | "\0calm: print that\0"
  send_back     | "\0calm: send that back\0"
}

// The process answers at once, unless somebody has paused it.
const patience = 1s

type Recording { process: ChildId, pipe: net.Conn }

pub type Recorder { current: Recording?, unreaped: List<ChildId> }

pub fn Recorder.new() -> Recorder { Recorder { current: none, unreaped: [] } }

// Returns where the next command should print.
pub fn Recorder.begin(edit self) -> exec.Stdio {
  @current = Recording.start()
  if @current is some(recording) { return :conn(recording.pipe.id()) }

  Log.line("can't start `calm record`, so the command's output will be lost")
  :discard
}

// Has the end of what the command printed written out, or returns it. Anything that's printed later
// is dropped.
pub fn Recorder.end(edit self, order: Order) -> List<u8> {
  for process in @unreaped {
    if Exec.has_ended(process) { _ = exec.wait_for_end(process) }
  }

  @unreaped.retain(process => Exec.pid(process) != 0)
  recording = @current.take() else return []
  @unreaped.push(recording.process)
  recording.end(order)
}

fn Recording.start() -> Recording? {
  :ok(read_end, pipe) = Exec.pipe() else return none
  options = exec.Start {
    input: :conn(read_end.id()),
    input_permit: exec.any_input(),
    output: :inherit,
    error: :pipe,         // for its answer
    group: :new_session,  // A service outlasts the daemon's Ctrl-C, so its reader has to.
  }

  :started(process) = exec.start_detached("/proc/self/exe record", options) else return none
  Recording { process, pipe }
}

fn Recording.end(self, order: Order) -> List<u8> {
  answer = Exec.stream(@process, :error) else panic("its answer comes by a pipe")
  var tail = List<u8>()
  tasks.limit_waits(patience, () => {
    @pipe.add(order.mark)
    while not tail.ends_with(order.mark) and answer.next() is some(bytes) { tail.extend(bytes) }
  }) catch e {
    Log.line("the command's output was lost: {e}")
  }

  Net.close(answer)
  copy tail.cut_bytes(order.mark).0
}

// The work of the process, which ends when nobody is left to print to it.
pub fn record() {
  var printed = List<u8>()
  while io.read_stdin_chunk() is some(chunk) {
    printed.extend(chunk)
    for order in Order.all {
      at = printed.find_bytes(order.mark) else continue
      pass_on(printed[..at].last_items(kept_bytes), order)
      while io.read_stdin_chunk() is not none {}
      return
    }

    printed = copy printed.last_items(kept_bytes + Order.all.sum(order => order.mark.size))
  }
}

// It ignores failures, since a service still needs its reader if the daemon or its output has gone.
fn pass_on(tail: [u8], order: Order) {
  // What can't be written at once is lost.
  if order is :print and not tail.is_empty() {
    _ = tasks.cancel_when(() => Stdout.write_unbuffered(tail, 0), () => { _ = tasks.sleep(0s) })
  }

  // Whatever reads the daemon's output mustn't have to wait for a service to end.
  if Exec.standard_stream(:output) is :ok(output) { Net.close(output) }

  _ = Stderr.write(concat([if order is :print { [] } else { tail }, order.mark]))
}
