// Tests of the command line. Those of the daemon at work are in scenes/, with a file for each
// subject.
import server/scenarios { CommandResult, remove_file, run_command, write_file }
import ./scenes/machine {
  commands, row, serve_command, start_daemon, with_farm, with_layout, with_ring,
}
import ./scenes/trial { start_with_a_withheld }

with scenarios

test "mistakes are explained" {
  with_ring(() => {
    expect run_command("status --socket calm.sock") == CommandResult {
      exit_code: 1,
      stderr: "calm: can't reach the daemon: \"./calm.sock\": refused\n",
    }

    for option in ["--restore-at 0", "--half-life 0s", "--max-hold 0s", "--stale-after 0s"] {
      expect run_command("{serve_command} {option}").exit_code == 2
    }

    for option in ["--restore-at 2500", "--withhold-at 749"] {
      expect run_command("{serve_command} {option}") == CommandResult {
        exit_code: 2,
        stderr: "calm: --restore-at has to be below --withhold-at (see --help)\n",
      }
    }

    process = start_daemon()
    expect run_command("report --socket calm.sock a sideways").exit_code == 2
    expect run_command("report --socket calm.sock z up")
      == CommandResult { exit_code: 1, stderr: "calm: the layout has no such link\n" }
    expect run_command("report --socket calm.sock 'a down\nb' up")
      == CommandResult { exit_code: 1, stderr: "calm: a link's name is one word\n" }
    process.signal(:term)
    expect process.wait_for_exit(1s) == 0

    write_file("layout", "a hall hall")
    expect run_command(serve_command) == CommandResult {
      exit_code: 1,
      stderr: "calm: line 1 of the layout: a link has to join two different places\n",
    }
  })
}

test "--min-hold is in the help, and has to be a period" {
  with_ring(() => {
    expect run_command("serve --help").stdout.contains("--min-hold TIME")
    result = run_command("{serve_command} --min-hold {each("0s", "soon")}")
    expect result.exit_code == 2 and result.stderr.lines()[0].contains("--min-hold")
  })
}

test "the status in JSON is one line, with its keys in order and its date in whole seconds" {
  with_farm(() => {
    _ = start_with_a_withheld()
    at = row("a").returns?.at else panic("a has no return time")
    expect at == Moment.from_seconds(at.seconds())
    expect run_command("status --socket calm.sock --json").stdout
      == `[{"link":"a","state":"up","penalty":3000,"use":"withheld",`
        + `"returns":{"at":`
        + "\"{at}\""
        + `,"in_seconds":1800}},`
        + `{"link":"b","state":"up","penalty":0,"use":"in_use","returns":null}]`
        + "\n"
  })
}

test "a layout may have no links" {
  with_layout("# nothing yet\n", () => {
    remove_file("state/state.json")
    process = start_daemon()
    expect run_command("status --socket calm.sock").stdout == "LINK  STATE  PENALTY  USE  RETURNS\n"
    expect run_command("status --socket calm.sock --json").stdout == "[]\n"
    expect run_command("report --socket calm.sock a up")
      == CommandResult { exit_code: 1, stderr: "calm: the layout has no such link\n" }
    process.signal(:term)
    expect process.wait_for_exit(1s) == 0 and commands() == ""
  })
}
