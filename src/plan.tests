import ./layout
import ./penalty { Period, usual_policy }
import ./words { State }

// A mesh whose commands take no time, and fail for the links in `broken`.
type Network { mesh: List<Link>, policy: Policy, now: Uptime = 0s, broken: Set<Text> = Set() }

fn Network.new(text: Str, stale_after: Period = forever) -> Network {
  policy = Policy { ..usual_policy, stale_after }
  var network = Network { mesh: layout.parse(text).map(entry => Link.of(entry)), policy }
  for edit link in network.mesh { _ = link.hear(none, :up, policy, 0s) }
  network
}

fn Network.report(edit self, name: Str, state: State) {
  for edit link in @mesh {
    if link.name == name { _ = link.hear(none, state, @policy, @now) }
  }
}

fn Network.flap(edit self, name: Str, times: Int = 3) {
  for _ in 0..times {
    @report(name, :down)
    @report(name, :up)
  }
}

data Command { action: Action, at: Size }

fn Network.next_command(self) -> Command? {
  if next_restore(@mesh, @policy, @now) is some(at) { return Command { action: :restore, at } }
  Command { action: :withhold, at: try next_withhold(@mesh, @policy, @now) }
}

// Runs every command that's due, and lists them.
fn Network.settle(edit self) -> Text {
  var commands = List<Text>()
  while @next_command() is some(command) {
    edit link = @mesh[command.at]
    line = "{command.action.name} {link.name}"
    expect not commands.has(line)  // The daemon never makes a link flap by itself.
    commands.push(line)
    link.service = if @broken.has(link.name) {
      :failed(command.action, @now + 5s)
    } else if command.action is :withhold {
      :withheld
    } else {
      :in_use
    }
  }

  commands.join(", ")
}

const ring_with_spur = "a hall hill\nb hill mill\nc mill hall\nspur mill farm"
const three_to_the_farm = "a hall farm\nb hall farm\nc hall farm"

test "a flapping link is withheld until its deadline, unless it's the only way" {
  var network = Network(ring_with_spur)
  network.flap("a")
  network.flap("spur")
  expect network.settle() == "withhold a"
  expect next_deadline(network.mesh, usual_policy, 0s) == 30m

  network.now = 30m - 1ms
  expect network.settle() == ""
  network.now = 30m
  expect network.settle() == "restore a"
  expect next_deadline(network.mesh, usual_policy, 30m) == forever
}

test "a withheld link is lent back while its way round is down" {
  var network = Network(ring_with_spur)
  network.flap("a")
  expect network.settle() == "withhold a"
  network.report("b", :down)
  expect network.settle() == "restore a"
  network.report("b", :up)
  expect network.settle() == "withhold a"
}

test "a withheld link is lent back from the moment that its way round goes silent" {
  var network = Network(ring_with_spur, 5m)
  network.flap("a")
  expect network.settle() == "withhold a"
  network.now = 1m
  network.report("c", :up)
  expect next_deadline(network.mesh, network.policy, 1m) == 5m

  network.now = 5m - 1us
  expect network.settle() == ""
  network.now = 5m
  expect network.settle() == "restore a"
  expect next_deadline(network.mesh, network.policy, 5m) == 6m
  network.report("b", :up)
  expect network.settle() == "withhold a"
}

test "when every way is flapping, the calmest stays, and isn't swapped while it's up" {
  var network = Network(three_to_the_farm)
  for (name, times) in [("a", 5), ("b", 3), ("c", 4)] { network.flap(name, times) }
  expect network.settle() == "withhold a, withhold c"
  network.flap("b", 10)
  expect network.settle() == ""
  network.report("b", :down)
  expect network.settle() == "restore c, withhold b"
}

test "one link stays when the penalties are tied" {
  var network = Network(three_to_the_farm)
  for name in ["a", "b", "c"] { network.flap(name) }
  expect network.settle() == "withhold a, withhold b"
}

test "if every way is down, all are left ready for the first that comes up" {
  var network = Network(three_to_the_farm)
  for name in ["a", "b"] { network.flap(name) }
  _ = network.settle()
  for name in ["a", "b", "c"] { network.report(name, :down) }
  expect network.settle() == "restore a, restore b"
}

test "if one link can't be restored, another takes its place" {
  var network = Network(three_to_the_farm)
  for name in ["a", "b"] { network.flap(name) }
  _ = network.settle()
  network.broken.add("a")
  network.report("c", :down)
  expect network.settle() == "restore a, restore b, withhold a"
}

test "a failed withhold waits to be tried again, but not to be undone" {
  var network = Network(ring_with_spur)
  network.broken.add("a")
  network.flap("a")
  expect network.settle() == "withhold a"
  expect next_deadline(network.mesh, usual_policy, 0s) == 5s
  network.now = 5s
  expect network.settle() == "withhold a"
  network.report("b", :down)
  expect network.settle() == "restore a"
}

const place_count = 5

// For each pair of places, whether these links join them, by Warshall's algorithm.
fn who_reaches_whom(usable: [Link]) -> List<List<Bool>> {
  var reaches = List.filled_by(place_count, a => List.filled_by(place_count, b => a == b))
  for link in usable {
    reaches[link.from][link.to] = true
    reaches[link.to][link.from] = true
  }

  for via in 0..place_count {
    for a in 0..place_count {
      for b in 0..place_count {
        if reaches[a][via] and reaches[via][b] { reaches[a][b] = true }
      }
    }
  }

  reaches
}

type Name = a | b | c | d | e | f | g
type Weather = gust(Name) | report(Name, State) | calm(minutes: u8)

test "in any weather, nobody is cut off and no link is held past the limit" (
  ends: [(u8, u8); 7],
  days: List<Weather>,
  do_ups_expire: Bool,
) {
  var text = ""
  for at, (from, step) in ends {
    to = Int(from) + 1 + Int(step) % (place_count - 1)
    text.add("{Name.all[at].name} {from % place_count} {to % place_count}\n")
  }

  var network = Network(text, if do_ups_expire { 20m } else { forever })
  var changed_at = Map<Text, Uptime>()
  for weather in days {
    match weather {
      :gust(link) => network.flap(link.name)
      :report(link, state) => network.report(link.name, state)
      :calm(minutes) => network.now += 1m * Int(minutes)
    }

    if weather is :gust(link) | :report(link, :down) { changed_at[link.name] = network.now }
    _ = network.settle()

    working = network.mesh.filter(link => link.is_known_up(network.now))
    expect who_reaches_whom(working.filter(link => link.service is :in_use))
      == who_reaches_whom(working)
    for link in network.mesh {
      if link.service is :withheld { expect network.now - changed_at[link.name] < 1h }
    }
  }
}
