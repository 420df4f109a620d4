// The disk may fail, and state.json may be lost or damaged.
import server/scenarios {
  CommandResult, power_loss, read_file, remove_file, run_command, set_disk_fault, wait, write_file,
}
import ./machine { all_rows, commands, flap, report, report_all_up, row, start_daemon, with_ring }
import ./trial { start_with_a_withheld }

with scenarios

test "whatever fails, no link is left withheld and no acknowledged drop is lost" {
  with_ring(() => {
    _ = start_daemon("--half-life 10000h")
    report_all_up()
    flap("a", 2)
    answer = simulate(() => {
      third_drop = run_command("report --socket calm.sock a down")
      wait(1s)
      third_drop
    })

    power_loss()
    _ = start_daemon("--half-life 10000h")
    expect commands() == "" or commands().ends_with("restore a")
    expect row("a").penalty == 3000 or (answer.exit_code != 0 and row("a").penalty == 2000)
  })
}

test "with a full disk, links are restored but not withheld" {
  with_ring(() => {
    _ = start_with_a_withheld()
    set_disk_fault(:full)
    for state in ["down", "up"] {
      expect run_command("report --socket calm.sock b {state}") == CommandResult {
        exit_code: 1,
        stderr: "calm: the report was taken, but couldn't be saved\n",
      }

      expect commands() == "restore a"
    }

    set_disk_fault(:ok)
    wait(5s)
    expect commands() == "restore a, withhold a"
    report("b", :up)
  })
}

test "a failed save is tried again without being prompted" {
  with_ring(() => {
    _ = start_daemon("--half-life 10000h")
    report("a", :up)
    set_disk_fault(:full)
    expect run_command("report --socket calm.sock a down").exit_code == 1
    wait(3s)
    set_disk_fault(:ok)
    wait(3s)
    power_loss()
    _ = start_daemon("--half-life 10000h")
    expect row("a").penalty == 1000
  })
}

test "a damaged state file is set aside, and every link is restored" {
  with_ring(() => {
    start_with_a_withheld().process.signal(:kill)
    write_file("state/state.json", "garbage")
    _ = start_daemon()
    expect commands() == "restore a, restore b, restore c, restore spur"
    expect read_file("state/damaged.json") == "garbage"
  })
}

test "a start with no saved state restores every link once, and reports no damage" {
  with_ring(() => {
    start_with_a_withheld().process.signal(:kill)
    remove_file("state/state.json")
    process = start_daemon()
    restored = "restore a, restore b, restore c, restore spur"
    expect commands() == restored
    expect all_rows().all(found => found.use is :in_use and found.penalty == 0)
    expect read_file("state/damaged.json") is none and not process.stderr().contains("damaged")

    process.signal(:term)
    expect process.wait_for_exit(1s) == 0
    _ = start_daemon()
    expect commands() == restored
  })
}
