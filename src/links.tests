import ./penalty { usual_policy }

fn points_after(states: [State]) -> Int {
  var link = Link { name: "a", from: 0, to: 1 }
  for state in states { _ = link.hear(state, usual_policy, 0s) }
  link.penalty.points(usual_policy, 0s)
}

test "only going from up to down is a drop" {
  expect points_after([:down, :down, :up, :up]) == 0
  expect points_after([:up, :down, :down, :down]) == 1000
  expect points_after([:up, :down, :up, :down, :up]) == 2000
}

test "a second monitor that says the same changes nothing" (states: List<State>) {
  expect points_after(states.flat_map(state => List.filled(2, state))) == points_after(states)
}
