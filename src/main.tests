// Tests of the command line. Those of the daemon at work are in scenes/, with a file for each
// subject.
import server/scenarios { CommandResult, run_command, write_file }
import ./scenes/machine { serve_command, start_daemon, with_ring }

with scenarios

test "mistakes are explained" {
  with_ring(() => {
    expect run_command("status --socket calm.sock") == CommandResult {
      exit_code: 1,
      stderr: "calm: can't reach the daemon: \"./calm.sock\": refused\n",
    }

    for option in ["--restore-at 0", "--half-life 0s", "--max-hold 0s", "--stale-after 0s"] {
      expect run_command("{serve_command} {option}").exit_code == 2
    }

    for option in ["--restore-at 2500", "--withhold-at 749"] {
      expect run_command("{serve_command} {option}") == CommandResult {
        exit_code: 2,
        stderr: "calm: --restore-at has to be below --withhold-at (see --help)\n",
      }
    }

    process = start_daemon()
    expect run_command("report --socket calm.sock a sideways").exit_code == 2
    expect run_command("report --socket calm.sock z up")
      == CommandResult { exit_code: 1, stderr: "calm: the layout has no such link\n" }
    expect run_command("report --socket calm.sock 'a down\nb' up")
      == CommandResult { exit_code: 1, stderr: "calm: a link's name is one word\n" }
    process.signal(:term)
    expect process.wait_for_exit(1s) == 0

    write_file("layout", "a hall hall")
    expect run_command(serve_command) == CommandResult {
      exit_code: 1,
      stderr: "calm: line 1 of the layout: a link has to join two different places\n",
    }
  })
}

test "--min-hold is in the help, and has to be a period" {
  with_ring(() => {
    expect run_command("serve --help").stdout.contains("--min-hold TIME")
    result = run_command("{serve_command} --min-hold {each("0s", "soon")}")
    expect result.exit_code == 2 and result.stderr.lines()[0].contains("--min-hold")
  })
}
