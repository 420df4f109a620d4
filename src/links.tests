import ./penalty { usual_policy }

fn after(reports: [(Monitor, State)]) -> Link {
  var link = Link { name: "a", from: 0, to: 1 }
  for (monitor, state) in reports { _ = link.hear(monitor, state, usual_policy, 0s) }
  link
}

fn points_after(states: [State]) -> Int {
  after(states.map(state => (none, state))).penalty.points(usual_policy, 0s)
}

test "only going from up to down is a drop" {
  expect points_after([:down, :down, :up, :up]) == 0
  expect points_after([:up, :down, :down, :down]) == 1000
  expect points_after([:up, :down, :up, :down, :up]) == 2000
}

test "a second monitor that says the same changes nothing" (states: List<State>) {
  expect points_after(states.flat_map(state => List.filled(2, state))) == points_after(states)
}

test "a link is down until each monitor that said so has said up" {
  var link = after([("hall", :up), ("hall", :down), ("farm", :down), ("hall", :up), (none, :up)])
  expect not link.is_known_up(0s)
  _ = link.hear("farm", :up, usual_policy, 0s)
  expect link.is_known_up(0s) and link.penalty.points_at_drop == 1000
}

test "monitors that disagree add nothing by repeating themselves" (are_from_hall: List<Bool>) {
  var reports: List<(Monitor, State)> = [("hall", :up), ("farm", :down)]
  for is_from_hall in are_from_hall {
    reports.push(reports[if is_from_hall { 0 } else { 1 }])
  }

  expect after(reports).penalty.points_at_drop == 1000
}

fn numbered(numbers: [Int], state: State) -> List<(Monitor, State)> {
  numbers.map(number => ("m{number}", state))
}

fn monitors_of(link: Link) -> Text {
  link.words.all.map(word => word.monitor else "-").sorted().join(" ")
}

test "a ninth monitor displaces the oldest up, and never a down" {
  eight = numbered([1], :down) + numbered([2, 3, 4, 5, 6, 7, 8, 2], :up)
  expect monitors_of(after(eight)) == "m1 m2 m3 m4 m5 m6 m7 m8"
  expect monitors_of(after(eight + numbered([9], each(State.all)))) == "m1 m2 m4 m5 m6 m7 m8 m9"
}

test "a ninth monitor is refused if all eight say down" {
  full = after(numbered([1, 2, 3, 4, 5, 6, 7, 8], :down))
  var link = copy full
  expect link.hear(each("m9", none), each(State.all), usual_policy, 0s) is :refused and link == full
  expect link.hear("m1", :down, usual_policy, 0s) is :repeat
  expect link.hear("m1", :up, usual_policy, 0s) is :news
}

test "a link is up until its last up expires, which a repeat puts off" {
  var link = after([("hall", :up), ("farm", :up)])
  expect link.is_known_up(5m - 1us) and not link.is_known_up(5m)
  expect link.hear("hall", :up, usual_policy, 5m - 1us) is :repeat
  expect link.is_known_up(10m - 2us) and not link.is_known_up(10m - 1us)
  expect link.hear("farm", :up, usual_policy, 5m) is :news
}

test "silence is no drop, and doesn't hide one" {
  var link = after([("hall", :up)])
  state = each(State.all)
  _ = link.hear(each("hall", "farm"), state, usual_policy, 1h)
  expect link.penalty.points_at_drop == if state is :down { 1000 } else { 0 }
}

test "a down never expires" {
  var link = after([("farm", :down)])
  _ = link.hear("hall", :up, usual_policy, 1000h)
  expect not link.is_known_up(1000h) and link.hear("farm", :down, usual_policy, 1000h) is :repeat
}
