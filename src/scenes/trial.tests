// The usual start of a scene, in which link a flaps, and checks on when things happen after that.
import server/scenarios { HostProcess, wait }
import ../village { saving_time }
import ./machine { commands, flap_at_once, forget_commands, report_all_up, row, start_daemon }

with scenarios

// A running daemon, whose times count from when link a first flapped.
pub data Trial { process: HostProcess, began: MonotonicTime }

pub fn Trial.flap_a(process: HostProcess) -> Trial {
  began = Clock.monotonic()
  flap_at_once("a")
  Trial { process, began }
}

// Afterward, `commands` only lists those that follow the withhold.
pub fn start_with_a_withheld(options: Str = "") -> Trial {
  process = start_daemon(options)
  report_all_up()
  trial = Trial.flap_a(process)
  trial.expect_command("withhold a", 0s)
  trial
}

pub fn Trial.wait_until(self, time: Duration) { wait(@began + time - Clock.monotonic()) }

// Checks that this is the next command, and that it runs within a fifth of a second of the time.
pub fn Trial.expect_command(self, command: Str, time: Duration) {
  if Clock.monotonic() < @began + time - 300ms {
    @wait_until(time - 300ms)
    expect commands() == ""
    @wait_until(time + 100ms)
  }

  expect commands() == command and Clock.monotonic() <= @began + time + 200ms
  forget_commands()
}

// Checks that both forms of a's RETURNS give this time, to within a second.
pub fn Trial.expect_returns(self, time: Duration) {
  expected = row("a").returns else panic("a has no return time")
  left = @began + time - Clock.monotonic()
  for given in [expected.at - Clock.now(), 1s * expected.in_seconds] {
    expect left - saving_time <= given <= left + 1s + saving_time
  }
}
