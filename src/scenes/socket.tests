// What callers may send to the socket, alone or in a crowd.
import net
import sim
import tasks
import server/scenarios {
  CommandResult, main_host, power_loss, run_command, set_disk_fault, write_file,
}
import ../protocol
import ./machine {
  all_rows, converse, last_words, list_monitors, replies_to, row, start_daemon, with_farm,
  with_ring,
}

with scenarios

test "requests may be split or run together, and a bad one spoils no other" {
  with_ring(() => {
    _ = start_daemon()
    malformed = "error expected [from MONITOR] LINK up or down, status or monitors\n"
    expect converse(["a u", "p\r\nwhat\n{"x".repeat(5000)}", "x\nz up\na down"])
      == "ok\n{malformed}{malformed}error the layout has no such link\nok\n"
    expect row("a").penalty == 1000
  })
}

test "a report with a bad monitor or link is refused, and changes nothing" {
  with_farm(() => {
    _ = start_daemon()
    message = protocol.bad_monitor_message
    expect converse(["from -x b down\nfrom hall c up\n"])
      == "error {message}\nerror the layout has no such link\n"
    for name in ["''", "-x", "-", "'a b'", "'x a down\nfrom y'", "' x'", "x#1", "x".repeat(2000)] {
      expect run_command("report --socket calm.sock --from={name} b down")
        == CommandResult { exit_code: 1, stderr: "calm: {message}\n" }
    }

    expect run_command("report --socket calm.sock --from -x b down").exit_code == 2
    expect all_rows().all(found => found.state is none)
    expect list_monitors() == "LINK  MONITOR  SAYS  AGE\n" and list_monitors("--json") == "[]\n"
  })
}

type Crowd = Int where 0 <= it <= 40

// Has each link's own monitor report it down, all at once. The first few are already connected.
// Returns how long they waited.
fn report_downs_together(links: [Text], connected_count: Size) -> Duration {
  var monitors = List<net.Conn>()
  for _ in 0..connected_count { monitors.push(net.connect_at("calm.sock")) }
  _ = tasks.sleep(1s)

  began = Clock.monotonic()
  for at, link in links {
    if at >= connected_count { monitors.push(net.connect_at("calm.sock")) }
    monitors[at].add("{link} down\nnowhere down\n")
    monitors[at].add("{link} down")
    _ = Net.shutdown(monitors[at])
  }

  for monitor in monitors {
    expect replies_to(monitor) == "ok\nerror the layout has no such link\nok\n"
  }

  Clock.monotonic() - began
}

test "however many monitors report together, they only wait for a few saves" (
  connected: Crowd,
  arriving: Crowd,
) {
  sim.set_max_delay(0ms)  // Only saves take time.
  with_ring(() => {
    links = List.filled_by(connected + arriving, number => "link{number}")
    write_file("layout", links.map(link => "{link} hall farm\n").join(""))
    _ = start_daemon()
    sync_time = 100ms
    set_disk_fault(:slow(sync_time), optional: true)
    waited = main_host().run_function(() => {
      report_downs_together(links, connected) catch e { panic("a call broke off: {e}") }
    })

    expect waited < sync_time * 2 * 4  // A save has two syncs.

    // Each was saved before it was answered.
    power_loss()
    set_disk_fault(:ok)
    _ = start_daemon()
    expect last_words().map(word => word.link) == links
  })
}
