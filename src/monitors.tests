import ./penalty { usual_policy }
import ./words { Words }

fn sample_mesh() -> List<Link> {
  var west = Link { name: "west", from: 0, to: 1, words: Words.of_downs(["old", "again"]) }
  reports: [(Monitor, State, Uptime)] = [
    ("éole", :up, 0s),
    ("again", :down, 0s),
    ("Zed", :up, 1us),
    ("!", :up, 4m),
    (none, :down, 5m),
  ]
  for (monitor, state, time) in reports { _ = west.hear(monitor, state, usual_policy, time) }
  [
    west,
    Link { name: "untold", from: 0, to: 1 },
    Link { name: "east", from: 0, to: 1, words: Words.of_downs([none]) },
  ]
}

test "words are listed in the layout's order, and then by the bytes of the monitor's name" {
  expect as_table(rows(sample_mesh(), 5m)) == """
    LINK  MONITOR  SAYS         AGE
    west  -        down         0s
    west  !        up           60s
    west  Zed      up           299s
    west  again    down         300s
    west  old      down         unknown
    west  éole     up, expired  300s
    east  -        down         unknown

    """
}

test "JSON has a null for no name and for no age" {
  expect json.encode(rows(sample_mesh()[2..], 0s))
    == `[{"link":"east","monitor":null,"state":"down","expired":false,"age_seconds":null}]`
}
