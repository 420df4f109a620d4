// A start that fails only restores links, and leaves any running daemon alone.
import exec { Script }
import io
import server/scenarios {
  CommandResult, main_host, read_file, remove_file, run_command, set_disk_fault, start_command,
  wait, write_file,
}
import ../village { Temper }
import ./abandoned { abandon_two_links }
import ./machine {
  Tenths, blank_state, boot_id_file, commands, flap, forget_commands, report_all_up, ring_with_spur,
  row, serve_command, start_daemon, with_ring,
}
import ./trial { start_with_a_withheld }

with scenarios

const serve_on_copy = "serve --socket calm.sock --layout layout --state new --run route"

type Obstacle = bad_layout | no_layout | blocked_socket | no_boot_id

// Puts a folder where the socket should be, or takes it away.
fn block_socket(is_blocked: Bool = true) {
  main_host().run_function(() => {
    {
      io.remove("calm.sock")
      if is_blocked { io.make_folders("calm.sock") }
    } catch e {
      panic("{e}")
    }
  })
}

fn put_in_the_way(obstacle: Obstacle) {
  match obstacle {
    :bad_layout => write_file("layout", "d hall")
    :no_layout => remove_file("layout")
    :blocked_socket => block_socket()
    :no_boot_id => remove_file(boot_id_file)
  }
}

test "a second daemon leaves the first alone" {
  with_ring(() => {
    _ = start_with_a_withheld()
    expect run_command(serve_command)
      == CommandResult { exit_code: 1, stderr: "calm: another daemon is using state\n" }
    expect commands() == "" and row("a").use is :withheld
  })
}

test "a second daemon with a bad layout leaves the first alone" {
  with_ring(() => {
    _ = start_with_a_withheld()
    write_file("layout", "{ring_with_spur}d hall")
    expect run_command(serve_command).exit_code == 1
    expect commands() == "" and row("a").use is :withheld
  })
}

test "a start with a bad layout restores the withheld link, and keeps its penalty" {
  with_ring(() => {
    start_with_a_withheld().process.signal(:kill)
    write_file("layout", "{ring_with_spur}d hall")
    result = run_command(serve_command)
    expect result.exit_code == 1 and result.stderr.starts_with("calm: line 5 of the layout")
    expect commands() == "restore a"

    write_file("layout", ring_with_spur)
    wait(50s)
    _ = start_daemon()
    expect 2800 <= row("a").penalty <= 3000
    report_all_up()
    expect commands().ends_with("restore a, withhold a") and row("a").use is :withheld
  })
}

test "a restore that fails in a failed start is tried again by the next" {
  with_ring(() => {
    start_with_a_withheld().process.signal(:kill)
    block_socket()
    Exec.register_once("route", Script { code: 1 })
    expect run_command(serve_command).exit_code == 1
    expect commands() == "restore a"

    block_socket(false)
    _ = start_daemon()
    expect commands() == "restore a, restore a"
  })
}

// One of the spare links to the farm, when the daemon is killed.
data Spare { is_withheld: Bool, leaves_layout: Bool, restore: Temper }
type Spares = List<Spare> where it.size <= 4

test "whatever stops a start, it tries each withheld link once and changes nothing else" (
  spares: Spares,
  obstacle: Obstacle,
  is_disk_full: Bool,
  is_told_to_stop: Bool,
) {
  with_ring(() => {
    lines = List.filled_by(spares.size, at => "spare{at} mill farm\n")
    write_file("layout", ring_with_spur + lines.join(""))
    first = start_daemon()
    report_all_up()
    var restores = List<Text>(), kept = copy ring_with_spur
    for at, spare in spares {
      flap("spare{at}", if spare.is_withheld { 3 } else { 1 })
      if spare.is_withheld { restores.push("restore spare{at}") }
      if not spare.leaves_layout { kept.add(lines[at]) }
      code = if spare.restore.is_done { 0 } else { 1 }
      script = Script { steps: [:sleep(spare.restore.takes)], code }
      Exec.register("route", script, ["restore", "spare{at}"])
    }

    expect commands().count("withhold") == restores.size
    first.signal(:kill)
    saved_state = read_file("state/state.json")

    forget_commands()
    write_file("layout", kept)
    put_in_the_way(obstacle)
    if is_disk_full { set_disk_fault(:full, optional: true) }
    second = start_command(serve_command)
    wait(1s)
    if is_told_to_stop { second.signal(:term) }
    expect second.wait_for_exit(1m) == 1 and second.stderr().starts_with("calm: ")
    expect commands() == restores.join(", ")
    expect read_file("state/state.json") == saved_state
  })
}

test "whatever stops a start, it runs no command while anything listens on its socket" {
  with_ring(() => {
    _ = start_with_a_withheld()
    write_file("new/state.json", read_file("state/state.json") else "")
    if each(true, false) { put_in_the_way(each(:bad_layout, :no_layout, :no_boot_id)) }
    expect run_command(serve_on_copy).exit_code == 1
    expect commands() == "" and row("a").use is :withheld
  })
}

test "a start that has failed runs no more commands once a daemon takes its socket" (
  start_after: Tenths,
) {
  with_ring(() => {
    abandon_two_links()
    write_file("new/state.json", read_file("state/state.json") else "")
    remove_file("layout")
    failing = start_command("{serve_on_copy} --timeout 2s")
    wait(10ms + 100ms * start_after)

    write_file("layout", ring_with_spur)
    write_file("state/state.json", blank_state())
    _ = start_command(serve_command)
    earlier = commands()
    expect failing.wait_for_exit(1m) == 1 and commands() == earlier
  })
}

test "a start that fails runs no command without a sound command line and saved state" {
  with_ring(() => {
    start_with_a_withheld().process.signal(:kill)
    put_in_the_way(each(Obstacle.all))
    expect run_command("{serve_command} --timeout 0s").exit_code == 2

    write_file("state/state.json", "garbage")
    expect run_command(serve_command).exit_code == 1
    remove_file("state/state.json")
    expect run_command(serve_command).exit_code == 1
    expect commands() == "" and read_file("state/state.json") is none
  })
}
