import tasks
import server/scenarios { main_host, start_command, wait }

// test/idle_callers.py tries the daemon's real number.
const places = 4

fn answer_everybody(place_count: Size = places, busy_for: Duration = 0s) -> u8 {
  var callers = Callers.listen("calm.sock", place_count) catch _ { return 1 }
  while not tasks.is_canceled() {
    if busy_for > 0s { _ = tasks.sleep(busy_for) }
    callers.wait()
    while callers.next() is some(batch) { callers.answer(batch, _ => :done) }
  }

  0
}

fn is_served(connection: net.Conn) -> Bool {
  tasks.limit_waits(1s, () => {
    connection.add("a up\n")
    connection.next() == "ok\n".bytes
  }) catch _ {
    false
  }
}

type Call = arrives | speaks(u8) | mumbles(u8) | hangs_up(u8)
type Calls = List<Call> where it.size <= 40

// Takes every place, and then checks who keeps theirs.
fn make_calls(calls: [Call]) {
  var callers = List<net.Conn>()  // from the one that has been idle longest
  for _ in 0..places { callers.push(net.connect_at("calm.sock")) }
  for call in calls {
    _ = tasks.sleep(100ms)
    match call {
      :arrives => {
        callers.push(net.connect_at("calm.sock"))
        expect is_served(callers[callers.size - 1])
        if callers.size > places { expect not is_served(callers.remove(0)) }
      }
      :speaks(at) | :mumbles(at) => {
        caller = callers.remove(at % callers.size)
        if call is :speaks(_) { expect is_served(caller) } else { caller.add(" ") }
        callers.push(caller)
      }
      :hangs_up(at) => if callers.size > 1 { _ = callers.remove(at % callers.size) }
    }
  }

  for caller in callers { expect is_served(caller) }
}

test "a new caller is always served, and only ever displaces the one idle longest" (calls: Calls)
    with scenarios {
  scenarios.run(() => answer_everybody(), autostart: false, () => {
    _ = start_command("")
    wait(1s)
    main_host().run_function(() => make_calls(calls) catch e { panic("a call broke off: {e}") })
  })
}

type Count = Int where 1 <= it <= 40

fn call_together(idle_count: Count, crowd_size: Count) {
  var idle = List<net.Conn>(), crowd = List<net.Conn>()
  for _ in 0..idle_count { idle.push(net.connect_at("calm.sock")) }
  _ = tasks.sleep(10s)
  for at in 0..crowd_size {
    crowd.push(net.connect_at("calm.sock"))
    crowd[at].add("a up\n")
  }

  for caller in crowd { expect caller.next() == "ok\n".bytes }
}

test "callers that arrive together are all answered, even if they outnumber the places" (
  place_count: Count,
  idle_count: Count,
  crowd_size: Count,
) with scenarios {
  scenarios.run(() => answer_everybody(place_count + 1, 100ms), autostart: false, () => {
    _ = start_command("")
    wait(1s)
    main_host().run_function(() => {
      call_together(idle_count, crowd_size) catch e { panic("a call broke off: {e}") }
    })
  })
}
