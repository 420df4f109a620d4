// Takes all that a command prints, and keeps the end of it. Each command gets a process of its own
// for that, which is always ready to read, and lasts as long as any service that the command leaves
// running. The daemon can promise neither, and a file would need room on the disk.
import exec { ChildId }
import io
import net
import tasks

const kept_bytes = 4096

// Says that the command has ended. The end of the pipe can't, since a service may hold that open.
const end_mark = "\0calm: the command has ended\0"

// The process answers at once, unless somebody has paused it.
const patience = 1s

type Recording { process: ChildId, pipe: net.Conn }

pub type Recorder { current: Recording?, unreaped: List<ChildId> }

pub fn Recorder.new() -> Recorder { Recorder { current: none, unreaped: [] } }

// Returns where the next command should print.
pub fn Recorder.begin(edit self) -> exec.Stdio {
  @current = Recording.start()
  if @current is some(recording) { return :conn(recording.pipe.id()) }

  Log.line("can't start `calm record`, so the command's output will be lost")
  :discard
}

// Returns the end of what the command printed. Anything that's printed later is dropped.
pub fn Recorder.end(edit self) -> List<u8> {
  for process in @unreaped {
    if Exec.has_ended(process) { _ = exec.wait_for_end(process) }
  }

  @unreaped.retain(process => Exec.pid(process) != 0)
  recording = @current.take() else return []
  @unreaped.push(recording.process)
  recording.last_words()
}

fn Recording.start() -> Recording? {
  :ok(read_end, pipe) = Exec.pipe() else return none
  options = exec.Start {
    input: :conn(read_end.id()),
    input_permit: exec.any_input(),
    output: :pipe,
    group: :new_session,  // A service outlasts the daemon's Ctrl-C, so its reader has to.
  }

  :started(process) = exec.start_detached("/proc/self/exe record", options) else return none
  Recording { process, pipe }
}

fn Recording.last_words(self) -> List<u8> {
  answer = Exec.stream(@process, :output) else panic("its output is a pipe")
  var words = List<u8>()
  tasks.limit_waits(patience, () => {
    @pipe.add(end_mark)
    while not words.ends_with(end_mark) and answer.next() is some(bytes) { words.extend(bytes) }
  }) catch e {
    Log.line("the command's output was lost: {e}")
  }

  Net.close(answer)
  copy words.cut_bytes(end_mark).0
}

// The work of the process, which ends when nobody is left to print to it.
pub fn record() {
  var printed = List<u8>()
  while io.read_stdin_chunk() is some(chunk) {
    printed.extend(chunk)
    if printed.find_bytes(end_mark) is some(at) {
      // A service still needs its reader if the daemon has gone.
      io.write_stdout(concat([printed[..at].last_items(kept_bytes), end_mark])) catch _ {}
      while io.read_stdin_chunk() is not none {}
      return
    }

    printed = copy printed.last_items(kept_bytes + end_mark.size)
  }
}
