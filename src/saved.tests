import ./penalty { usual_policy }
import ./samples { told }

const stopped = Stamp { boot_id: "first", uptime: 5h, date: Moment.from_seconds(1_800_000_000) }
const started = Stamp { boot_id: "second", uptime: 1m, date: stopped.date + 10m }

fn saved_file() -> Text {
  penalty = Penalty { dropped_at: 5h - 5m, points_at_drop: 3000, was_flapping: true }
  mesh = [
    told(Link { name: "a", from: 0, to: 1, penalty, service: :withheld }, :down),
    Link { name: "b", from: 0, to: 1 },
  ]
  json.encode(Snapshot.of(Ledger { mesh }, stopped))
}

fn read_back() -> Snapshot {
  Snapshot.decode(saved_file()) else panic("it was just written")
}

test "a penalty fades through a reboot, and follows its link's name in a new layout" {
  mesh = read_back().resume(layout.parse("new hall mill\na hall farm"), started).mesh
  expect mesh[0] == Link { name: "new", from: 0, to: 1 }
  expect mesh[1].penalty.points(usual_policy, started.uptime) == 1500
  expect mesh[1].penalty.steady_at(usual_policy) == started.uptime + 15m
  expect mesh[1].words.has_down() and mesh[1].heard is :in_earlier_run
  expect mesh[1].service is :unsure
}

test "a withheld link that has left the layout isn't forgotten" {
  expect read_back().marked() == ["a"] and read_back().abandoned([]) == Abandoned.of(["a"])
  expect read_back().abandoned(layout.parse("a hall farm")) == Abandoned.of([])
}

test "a file that's cut short or has impossible numbers is damaged" {
  file = saved_file()
  expect Snapshot.decode(file.bytes[..file.size - 1]) is none
  expect Snapshot.decode(file.replace(":300000,", ":-300000,")) is none
  expect Snapshot.decode(file.replace(":3000,", ":{each(-1, Int.max_value())},")) is none
}

test "each monitor's down outlasts a restart, and no up does" {
  var link = told(Link { name: "a", from: 0, to: 1 }, :down)
  for (monitor, state) in [("hall", State.up), ("farm", :down)] {
    _ = link.hear(monitor, state, usual_policy, 0s)
  }

  snapshot = Snapshot.decode(json.encode(Snapshot.of(Ledger { mesh: [link] }, stopped)))
    else panic("it's sound")
  expect snapshot.resume(layout.parse("a hall farm"), started).mesh[0].words
    == Words.of_downs([none, "farm"])
}

test "a file whose downs no run could have kept is damaged" {
  nine = json.encode(List.filled_by(9, number => "m{number}"))
  for down_by in [nine, "[null,null]", `["-x"]`, `[""]`] {
    expect Snapshot.decode(saved_file().replace("[null]", down_by)) is none
  }
}
