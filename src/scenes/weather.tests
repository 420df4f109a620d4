// The daemon lives through drawn weather, and the model in src/village.tests judges all that it
// does.
import sim
import server/scenarios { HostProcess, power_loss, remove_file, wait, write_file }
import ../village { Model, Name, Reporter, Temper, Village, Wiring, route, saving_time }
import ../words { State }
import ./machine { all_rows, report, report_from, start_daemon, with_machine }

with scenarios

type Ending = stop | crash | power_cut | crash_and_lost_state

type Weather =
  | gust(Name)
  | storm
  | report(Name, Reporter, State)
  | roll_call  // every down is repeated, and so is the unnamed monitor's up
  | calm(seconds: u8)
  | temper(Name, Temper)
  | restart(Ending, seconds_away: u8, listed_first: Name)

type Season = List<Weather> where it.size <= 20

// All six links join the same two places.
const side_by_side = [Wiring { from: 0, step: 0, temper: :quick }; 6]

// Lets the daemon act on what has just happened, and checks that it does.
fn watch() {
  time = Clock.now()
  wait(saving_time)
  Village.check_not_idle(time)
}

fn tell(link: Name, reporter: Reporter, is_up: Bool) {
  Village.note_report(link, reporter, is_up, Clock.now())
  state: State = if is_up { :up } else { :down }
  if reporter is :unnamed {
    report(link.name, state)
  } else {
    report_from(reporter.name, link.name, state)
  }

  Village.note_answer()
  watch()
}

fn gust(link: Name) {
  for is_up in [true, false, true, false, true, false, true] { tell(link, :unnamed, is_up) }
}

fn call_roll(link: Name) {
  for reporter in Reporter.all {
    is_down = Village.has_down(link, reporter)
    if is_down or reporter is :unnamed { tell(link, reporter, not is_down) }
  }
}

fn end_run(process: HostProcess, ending: Ending) {
  Village.note_stop()
  match ending {
    :stop => process.signal(:term)
    :crash | :crash_and_lost_state => process.signal(:kill)
    :power_cut => power_loss()
  }

  exit_code = process.wait_for_exit(15s)
  if ending is :stop {
    expect exit_code == 1 or (exit_code == 0 and not Village.is_any_held())
  } else {
    Village.note_kill(Clock.now())
  }

  if ending is :crash_and_lost_state {
    remove_file("state/state.json")
    Village.note_lost_state()
  }
}

fn endure(edit process: HostProcess, weather: Weather) {
  match weather {
    :gust(link) => gust(link)
    :storm => for link in Name.all { gust(link) }
    :report(link, reporter, state) => tell(link, reporter, state is :up)
    :roll_call => for link in Name.all { call_roll(link) }
    :calm(seconds) => for _ in 0..seconds {
      wait(1s)
      watch()
    }
    :temper(link, temper) => Village.set_temper(link, temper)
    :restart(ending, seconds_away, listed_first) => {
      end_run(process, ending)
      wait(Duration.from_seconds(seconds_away))
      write_file("layout", Village.layout(listed_first))
      Village.note_start(Clock.now())
      process = start_daemon(Village.serve_options())
      watch()
    }
  }

  asked_at = Clock.now()
  for found in all_rows() {
    link = Name.from_name(found.link) else panic("the layout has no such link")
    Village.check_state(link, found.state?.name else "unknown", Clock.now())
    Village.check_status(link, found.penalty, found.returns?.at, asked_at, Clock.now())
  }
}

fn live_through(season: [Weather]) {
  // Only commands and saves take time, so the daemon has no other excuse for being late.
  sim.set_max_delay(0ms)
  with_machine(Village.layout(:a), route, () => {
    var process = start_daemon(Village.serve_options())
    endure(edit process, :roll_call)
    for weather in season { endure(edit process, weather) }

    // Once the commands work and the wind has dropped, every link comes back.
    for link in Name.all { Village.set_temper(link, :quick) }
    endure(edit process, :calm(45))
    expect not Village.is_any_held()
  })
}

test "the daemon keeps the rules in any weather, whatever its commands do" (
  wirings: [Wiring; 6],
  season: Season,
) with Village = Model(wirings) {
  set_time_limit(120s)
  live_through(season)
}

test "the daemon keeps the rules in any weather, while reports expire" (
  wirings: [Wiring; 6],
  season: Season,
) with Village = Model(wirings, 15s) {
  set_time_limit(120s)
  live_through(season)
}

// Three drops flap for 40 s in the model, and its limit is 45 s.
table Minimum    | time: Duration {
  short          | 20s
  near_the_limit | 43s
  past_the_limit | 100s
}

test "the daemon keeps the rules in any weather, with a minimum hold" (
  wirings: [Wiring; 6],
  season: Season,
  minimum: Minimum,
  do_ups_expire: Bool,
) with Village = Model(wirings, if do_ups_expire { 42s } else { 24h }, minimum.time) {
  set_time_limit(120s)
  live_through(season)
}

// Drawn weather seldom does anything in the few seconds that a steady link waits.
test "the daemon keeps the rules whatever happens while links wait out the minimum" (
  first: Weather,
  second: Weather,
) with Village = Model(side_by_side, min_hold: 70s) {
  set_time_limit(120s)
  var season: List<Weather> = Name.all[..5].map(link => :gust(link))
  season.push(:calm(42))

  // One more drop puts off the limit, and doesn't make a link flap.
  for link in Name.all[..3] { season.push(:report(link, :hall, :down)) }
  live_through(season + [first, :calm(5), second, :calm(5), :report(:f, :hall, :down)])
}

// It takes four of the model's hanging restores to leave no gap, and that's seldom drawn.
test "the daemon keeps the rules when retries have to give way" with Village = Model(side_by_side) {
  var season = List<Weather>()
  for link in Name.all[..4] { season.extend([:gust(link), :temper(link, :hanging)]) }
  season.extend([:calm(50), :gust(:e), :calm(10), :report(:f, :unnamed, :down), :calm(10)])
  live_through(season)
}

// A kill is seldom drawn during a withhold.
test "the daemon keeps the rules after a kill during a withhold" (afterward: [Weather; 3])
    with Village = Model(side_by_side) {
  set_time_limit(120s)
  var season: List<Weather> = [:temper(:a, :slow), :gust(:a), :temper(:a, :quick)]
  season.push(:restart(:crash, 0, :a))
  season.extend(afterward)
  live_through(season)
}

test "the daemon keeps the rules when a stray's time ends during its link's restore"
    with Village = Model(side_by_side) {
  live_through([
    :temper(:a, :slow),
    :temper(:c, :slow),
    :storm,
    :storm,
    :restart(:crash, 0, :f),
    :calm(1),
  ])
}

test "the daemon keeps the rules when its state is lost" (tempers: [Temper; 6])
    with Village = Model(side_by_side) {
  set_time_limit(120s)
  var season: List<Weather> = [:gust(:a), :gust(:b)]
  for at, link in Name.all { season.push(:temper(link, tempers[at])) }
  season.extend([:restart(:crash_and_lost_state, 0, :a), :calm(15), :gust(:a), :gust(:c)])
  live_through(season)
}
