// A link that leaves the layout while it may be withheld still gets its restore.
import exec { Script }
import server/scenarios { wait, write_file }
import ./machine { commands, flap, forget_commands, ring_with_spur, row, start_daemon, with_ring }
import ./trial { start_with_a_withheld }

with scenarios

// Kills a daemon that's withholding a, x and y, and leaves it a layout without x and y, whose
// restores hang.
pub fn abandon_two_links() {
  write_file("layout", "x hall mill\ny hall mill\n{ring_with_spur}")
  process = start_with_a_withheld().process
  for link in ["x", "y"] {
    flap(link)
    Exec.register("route", Script { steps: [:sleep(24h)] }, ["restore", link])
  }

  expect commands() == "withhold x, withhold y"
  process.signal(:kill)
  write_file("layout", ring_with_spur)
  forget_commands()
}

test "a withheld link that leaves the layout is tried at each start until it's restored" {
  with_ring(() => {
    start_with_a_withheld().process.signal(:kill)
    write_file("layout", "b hill mill")
    Exec.register_once("route", Script { code: 1 })
    for _ in 0..3 { start_daemon().signal(:kill) }
    expect commands() == "restore a, restore a"
  })
}

test "links that have left the layout hold up neither a needed restore nor the callers" {
  with_ring(() => {
    abandon_two_links()
    _ = start_daemon("--timeout 2s")
    expect commands() == "restore a, restore x"
    expect row("a").use is :needed and commands() == "restore a, restore x"
    wait(1m)
    expect commands() == "restore a, restore x, restore y"
  })
}

test "even a retry goes before a link that has left the layout" {
  with_ring(() => {
    abandon_two_links()
    Exec.register_once("route", Script { code: 1 }, ["restore", "a"])
    _ = start_daemon()
    wait(1m)
    expect commands() == "restore a, restore x, restore a, restore y"
  })
}

test "links that have left the layout outlast a stop or a kill during their restores" {
  with_ring(() => {
    abandon_two_links()
    process = start_daemon("--timeout 2s")
    is_killed = each(false, true)
    process.signal(if is_killed { :kill } else { :term })
    wait(5s)
    expect commands() == "restore a, restore x{if is_killed { "" } else { ", restore y" }}"
    expect is_killed or process.exit_code() == 0

    forget_commands()
    _ = start_daemon("--timeout 2s")
    wait(5s)
    expect commands() == "restore x, restore y"
  })
}
