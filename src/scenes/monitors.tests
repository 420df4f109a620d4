// Several monitors report on one link, and `calm monitors` lists their last words.
import tasks
import server/scenarios { CommandResult, power_loss, read_file, run_command, wait, write_file }
import ../words { State }
import ./machine {
  commands, converse, has_about, last_words, list_monitors, report, report_from, row, start_daemon,
  with_farm, with_ring,
}
import ./trial { start_with_a_withheld }

with scenarios

test "a link whose two ends disagree is down, and has dropped just once" {
  with_farm(() => {
    process = start_with_a_withheld().process
    for monitor in ["hall", "farm"] { report_from(monitor, "b", :up) }
    for _ in 0..10 {
      report_from("farm", "b", :down)
      report_from("hall", "b", :up)
    }

    expect row("b").state == :down and has_about("b", 1000) and commands() == "restore a"
    expect process.stderr().count(`"b": down from farm, penalty 1000`) == 1
    report_from("farm", "b", :up)
    expect row("b").state == :up and commands() == "restore a, withhold a"
  })
}

test "an outage that both ends report is one drop, and lasts until both say up" {
  with_farm(() => {
    _ = start_daemon()
    for monitor in ["hall", "farm"] {
      for link in ["a", "b"] { report_from(monitor, link, :up) }
    }

    for outages in 1..=3 {
      expect commands() == ""
      report_from("hall", "a", :down)
      report_from("farm", "a", :down)
      report_from("hall", "a", :up)
      expect row("a").state == :down
      report_from("farm", "a", :up)
      expect row("a").state == :up and has_about("a", 1000 * outages)
    }

    expect commands() == "withhold a" and row("a").use is :withheld
  })
}

test "a drop that monitors with different names report at once counts once" {
  with_ring(() => {
    _ = start_daemon("--half-life 1000h")
    report("a", :up)
    _ = simulate(only: [], () => tasks.map_index(3, number => report_from("m{number}", "a", :down)))
    expect row("a").penalty == 1000
  })
}

test "a down stands across a restart, until its own monitor says up" {
  with_farm(() => {
    process = start_daemon()
    report_from("hall", "b", :up)
    report_from("farm", "b", :down)
    if each(true, false) { process.signal(:kill) } else { power_loss() }
    _ = start_daemon()
    expect row("b").state is none
    listed = `[{"link":"b","monitor":"farm","state":"down","expired":false,"age_seconds":null}]`
    expect list_monitors("--json") == "{listed}\n" and converse(["monitors\n"]) == "ok {listed}\n"

    report_from("hall", "b", :up)
    expect row("b").state == :down
    report_from("farm", "b", :down)
    expect has_about("b", 1000) and last_words()[0].age_seconds == 0
    report_from("farm", "b", :up)
    expect row("b").state == :up
  })
}

test "a second monitor's down, and the up that ends it, are saved before they're answered" {
  with_farm(() => {
    _ = start_daemon()
    report_from("hall", "b", :down)
    state = each(State.all)
    report_from("farm", "b", :down)
    report_from("farm", "b", state)
    power_loss()
    _ = start_daemon()
    report_from("hall", "b", :up)
    expect row("b").state?.name == state.name
  })
}

// The daemon wrote this before monitors had names, after b was reported up and then down.
const older_state = """
  \{"at":\{"boot_id":"cb52b00f","uptime":256314.686,"date":"2027-01-08T07:18:21.110473Z"},
  "links":\{"a":\{"points_at_drop":0,"ms_since_drop":256314.686,"was_flapping":false,
  "may_be_withheld":false},"b":\{"reported":"down","points_at_drop":1000,"ms_since_drop":6.599,
  "was_flapping":false,"may_be_withheld":false}}}
  """

test "a down in an older saved state is the unnamed monitor's" {
  with_farm(() => {
    write_file("state/state.json", older_state)
    _ = start_daemon("--half-life 100000000h")  // The simulated date is far from the file's.
    report_from("hall", "b", :up)
    expect row("b").state == :down and list_monitors() == """
      LINK  MONITOR  SAYS  AGE
      b     -        down  unknown
      b     hall     up    0s

      """

    report("b", :up)
    expect row("b").state == :up and has_about("b", 1000)
  })
}

test "a repeated down writes nothing, unless it's the link's first report in the run" {
  with_farm(() => {
    first = start_daemon()
    for monitor in ["hall", "farm"] { report_from(monitor, "b", :down) }
    first.signal(:kill)
    process = start_daemon()
    report_from("hall", "b", :down)
    expect process.stderr().contains(`"b": down from hall`)

    written = (read_file("state/state.json"), process.stderr())
    for monitor in ["hall", "farm"] { report_from(monitor, "b", :down) }
    expect (read_file("state/state.json"), process.stderr()) == written
  })
}

fn repeat_from_hall(seconds: Int) {
  for _ in 0..seconds {
    wait(1s)
    report_from("hall", "b", :up)
  }
}

test "the list of monitors shows the one that has gone quiet" {
  with_farm(() => {
    _ = start_daemon("--stale-after 3s")
    for monitor in ["hall", "farm"] { report_from(monitor, "b", :up) }
    repeat_from_hall(5)
    expect row("b").state == :up and list_monitors() == """
      LINK  MONITOR  SAYS         AGE
      b     farm     up, expired  5s
      b     hall     up           0s

      """

    report_from("farm", "b", :down)
    repeat_from_hall(5)
    expect row("b").state == :down and has_about("b", 1000)
    expect list_monitors("--json").contains(`"monitor":"farm","state":"down","expired":false,`)
  })
}

const no_room = "eight other monitors have this link down"

test "a ninth monitor displaces the oldest up, unless all eight say down" {
  with_farm(() => {
    process = start_daemon()
    for number in [1, 2, 3, 4, 5, 6, 7, 8, 1, 9] { report_from("m{number}", "a", :up) }
    kept = last_words().map(word => word.monitor else "-")
    expect kept.join(" ") == "m1 m3 m4 m5 m6 m7 m8 m9"
    for monitor in kept { report_from(monitor, "a", :down) }
    expect has_about("a", 1000)

    if each(false, true) {
      process.signal(:kill)
      _ = start_daemon()
    }

    earlier = (list_monitors(), row("a").state, read_file("state/state.json"))
    for state in ["up", "down"] {
      expect run_command("report --socket calm.sock --from m10 a {state}")
        == CommandResult { exit_code: 1, stderr: "calm: {no_room}\n" }
    }

    expect (list_monitors(), row("a").state, read_file("state/state.json")) == earlier
    report_from("m10", "b", :up)
  })
}

test "each report in a batch is refused or not as it finds the link" {
  with_farm(() => {
    _ = start_daemon()
    for number in 1..=8 { report_from("m{number}", "a", :down) }
    expect converse(["from m9 a up\nfrom m1 a up\nfrom m9 a up\nfrom m9 a down\nfrom m1 a up\n"])
      == "error {no_room}\nok\nok\nok\nerror {no_room}\n"
  })
}
