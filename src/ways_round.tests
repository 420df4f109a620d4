import ./samples { told }

fn working(text: Str) -> List<Link> { layout.parse(text).map(entry => told(Link.of(entry), :up)) }

const ring_with_spur = "a hall hill\nb hill mill\nc mill hall\nspur mill farm"

test "a link in a ring has a way round, and a spur doesn't" {
  mesh = working(ring_with_spur)
  expect [0, 1, 2, 3].map(at => has_way_round(mesh, at, 0s)) == [true, true, true, false]
}

test "a second link between the same places is a way round" {
  expect has_way_round(working("a hall hill\nb hill hall"), 0, 0s)
}

test "a way round can't use a link that's down, silent, unheard or perhaps withheld" {
  var mesh = working(ring_with_spur)
  mesh[1] = each(
    told(mesh[1], :down),
    told(mesh[1], :up, -5m),
    Link { ..mesh[1], heard: :in_earlier_run },
    Link { ..mesh[1], service: :withheld },
    Link { ..mesh[1], service: :unsure },
    Link { ..mesh[1], service: :failed(:withhold, 0s) },
  )
  expect not has_way_round(mesh, 0, 0s)
}
