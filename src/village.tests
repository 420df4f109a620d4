// A model of a village, which plays the operator's command and judges the daemon by the rules in
// NOTES.md. It shares no code with the daemon.
import tasks

const half_life = 20s
const max_hold = 45s
const timeout = 2s
const retry_delay = 5s
const place_count = 4

// A simulated save takes a few milliseconds, and the daemon may make several before a command.
pub const saving_time = 20ms

pub type Name = a | b | c | d | e | f

pub type Reporter = unnamed | hall | farm

// How the operator's command behaves for a link.
pub table Temper | takes: Duration | is_done: Bool {
  quick          | 0s              | true
  slow           | 1500ms          | true
  failing        | 300ms           | false
  hanging        | 24h             | false
}

data Radio {
  from: Int,
  to: Int,
  temper: Temper,
  down_by: Set<Reporter> = Set(),
  expires_at: Moment? = none,  // of the latest up that this run of the daemon has heard
  is_heard_in_any_run: Bool = false,
  is_heard_in_this_run: Bool = false,
  drops: List<Moment> = [],
  is_held: Bool = false,  // from when a withhold starts until a restore succeeds
  withholding_since: Moment? = none,  // from a withhold's start until a restore's, or a stop
  is_withhold_sound: Bool = false,  // whether its latest try works
  needed_at: Moment = Moment.epoch(),  // when a report last found it with no way round
  retry_at: Moment = Moment.epoch(),  // no restore is due before this
  stray_end: Moment? = none,  // a kill cut its withhold short, so only a restore after this counts
  promised_at: Moment? = none,  // the return time that a status has given since its last drop
  passed_by: List<Name>? = none,  // whose restores have started while its own was due
  may_give_way: Bool = false,  // its restore has failed, and no withhold has passed the retry
}

// The daemon may have been saving when a report came, so callers allow `saving_time` either way.
fn Radio.is_up(self, now: Moment) -> Bool {
  @down_by.is_empty() and @expires_at is some(expiry) and now < expiry
}

fn Radio.state(self, now: Moment) -> Str {
  if not @is_heard_in_this_run { return "unknown" }
  if not @down_by.is_empty() { return "down" }
  if @is_up(now) { "up" } else { "silent" }
}

fn Radio.points(self, now: Moment) -> F64 {
  var points = 0.0
  for drop in @drops {
    points += 1000.0 / F64(2.0).pow((now - drop).float_seconds() / half_life.float_seconds())
  }

  points
}

// The daemon rounds to a whole point at each drop and each status, and a save can put its time for
// them a few milliseconds from ours, in which a drop fades by less than half a point.
fn Radio.margin(self) -> F64 { F64(@drops.size + 1) }

fn Radio.is_surely_steady(self, now: Moment) -> Bool {
  dropped_at = @drops.last() else return true
  now >= dropped_at + max_hold or @points(now) < 750.0 - @margin() or @is_promised_by(now)
}

fn Radio.is_promised_by(self, now: Moment) -> Bool {
  @promised_at is some(promised) and now >= promised
}

fn Radio.is_waiting_out(self, min_hold: Duration, now: Moment) -> Bool {
  @is_withhold_sound
    and @withholding_since is some(since)
    and now < since + min_hold
    and @drops.any(drop => now < drop + max_hold)
}

fn Radio.is_surely_flapping(self, now: Moment) -> Bool {
  dropped_at = @drops.last() else return false
  now < dropped_at + max_hold
    and @points(dropped_at) > 2500.0 + @margin()
    and @points(now) > 750.0 + @margin()
}

// Each other restore only goes ahead of one that's due once. A single withhold may go ahead of a
// retry, and so may the restore that undoes it.
fn Radio.check_passed_by(edit self, link: Name, is_restore: Bool) {
  edit ahead = @passed_by else return
  if is_restore {
    expect not ahead.has(link)
    ahead.push(link)
  } else {
    expect @may_give_way
    @may_give_way = false
    ahead.retain(other => other != link)
  }
}

fn has_way_round(radios: [Radio], link: Name, now: Moment) -> Bool {
  var reached = Set.of([radios[Int(link)].from])
  for _ in 0..place_count {
    for at, radio in radios {
      is_usable = at != Int(link) and radio.is_up(now) and not radio.is_held
      if is_usable and (reached.has(radio.from) or reached.has(radio.to)) {
        reached.extend([radio.from, radio.to])
      }
    }
  }

  reached.has(radios[Int(link)].to)
}

fn is_restore_due(radios: [Radio], link: Name, min_hold: Duration, now: Moment) -> Bool {
  radio = radios[Int(link)]
  is_time_up = radio.is_promised_by(now)
    or (radio.is_surely_steady(now) and not radio.is_waiting_out(min_hold, now))
  radio.is_held
    and now >= radio.retry_at
    and (is_time_up or not has_way_round(radios, link, now - saving_time))
}

fn is_withhold_due(radios: [Radio], link: Name, now: Moment) -> Bool {
  radio = radios[Int(link)]
  not radio.is_held
    and radio.is_surely_flapping(now)
    and has_way_round(radios, link, now + saving_time)
}

pub type Model {
  radios: List<Radio>,
  stale_after: Duration,
  min_hold: Duration,  // 0s if the daemon isn't given one
  busy_until: Moment = Moment.epoch(),
  withholding: Name? = none,      // if the latest command was a withhold
  unanswered_drop: Name? = none,  // the daemon may not have read this one yet
}

pub shared port Village = Model {
  serve_options,
  layout,
  has_down,
  is_any_held,
  set_temper,
  note_report,
  note_answer,
  note_stop,
  note_kill,
  note_start,
  note_lost_state,
  check_state,
  check_status,
  check_not_idle,
  start_command,
  put_back,
}

// Each link joins the place `from` to another, which `step` chooses.
pub data Wiring { from: u8, step: u8, temper: Temper }

pub fn Model.new(
  wirings: [Wiring; 6],
  stale_after: Duration = 24h,
  min_hold: Duration = 0s,
) -> Model {
  radios = wirings.map(wiring => Radio {
    from: wiring.from % place_count,
    to: (Int(wiring.from) + 1 + wiring.step % (place_count - 1)) % place_count,
    temper: wiring.temper,
  })

  Model { radios, stale_after, min_hold }
}

pub fn Model.serve_options(self) -> Text {
  "--half-life {half_life} --max-hold {max_hold} --timeout {timeout} --stale-after {@stale_after}"
    + if @min_hold > 0s { " --min-hold {@min_hold}" } else { "" }
}

// The layout's file, which lists `first` first.
pub fn Model.layout(self, first: Name) -> Text {
  Name.all
    .sorted_by(link => link != first)
    .map(link => "{link.name} {@radios[Int(link)].from} {@radios[Int(link)].to}\n")
    .join("")
}

pub fn Model.has_down(self, link: Name, reporter: Reporter) -> Bool {
  @radios[Int(link)].down_by.has(reporter)
}

pub fn Model.is_any_held(self) -> Bool { @radios.any(radio => radio.is_held) }

pub fn Model.set_temper(edit self, link: Name, temper: Temper) {
  @radios[Int(link)].temper = temper
}

pub fn Model.note_report(edit self, link: Name, reporter: Reporter, is_up: Bool, now: Moment) {
  // The daemon may start a restore before it has read this.
  for other in Name.all {
    if not has_way_round(@radios, other, now + saving_time) { @radios[Int(other)].needed_at = now }
  }

  edit radio = @radios[Int(link)]
  if not is_up and radio.down_by.is_empty() and radio.is_heard_in_any_run {
    radio.drops.push(now)
    radio.promised_at = none
    if radio.is_heard_in_this_run { @unanswered_drop = link }
  }

  if is_up {
    _ = radio.down_by.swap_remove(reporter)
    radio.expires_at = now + @stale_after
  } else {
    radio.down_by.add(reporter)
  }

  radio.is_heard_in_any_run = true
  radio.is_heard_in_this_run = true
}

pub fn Model.note_answer(edit self) { @unanswered_drop = none }

pub fn Model.note_stop(edit self) {
  for edit radio in @radios {
    radio.is_heard_in_this_run = false
    radio.expires_at = none
    radio.withholding_since = none
    if @min_hold > 0s { radio.promised_at = none }
    radio.passed_by = none
    radio.may_give_way = false
  }
}

// A command dies with the daemon, but a withhold may leave a stray.
pub fn Model.note_kill(edit self, now: Moment) {
  if now < @busy_until and @withholding is some(link) { @radios[Int(link)].stray_end = now }
  @busy_until = now
}

pub fn Model.note_start(edit self, now: Moment) {
  for edit radio in @radios {
    if radio.stray_end is not none { radio.stray_end = now + timeout }
  }
}

// Any link may be withheld for all that the daemon knows, and its next report can't be a drop.
pub fn Model.note_lost_state(edit self) {
  for edit radio in @radios {
    radio = Radio { from: radio.from, to: radio.to, temper: radio.temper, is_held: true }
  }
}

pub fn Model.check_state(self, link: Name, state: Str, now: Moment) {
  radio = @radios[Int(link)]
  expect state == radio.state(now) or state == radio.state(now - saving_time)
}

pub fn Model.check_status(
  edit self,
  link: Name,
  penalty: Int,
  returns: Moment?,
  asked_at: Moment,
  now: Moment,
) {
  edit radio = @radios[Int(link)]
  expect (F64(penalty) - radio.points(now)).abs() <= radio.margin()

  // A withhold may start while the answer is on its way.
  if radio.withholding_since is some(since) and since <= asked_at { expect returns is not none }
  radio.promised_at = radio.promised_at else returns
}

// Checks that the daemon wasn't idle at `time`, a moment ago, with a command due.
pub fn Model.check_not_idle(edit self, time: Moment) {
  for link in Name.all {
    is_owed = is_restore_due(@radios, link, @min_hold, time)
    if is_owed or is_withhold_due(@radios, link, time) { expect @busy_until >= time }

    edit radio = @radios[Int(link)]
    radio.passed_by = if is_owed { radio.passed_by else [] } else { none }
  }
}

fn Model.start_command(edit self, link: Name, is_restore: Bool, now: Moment) -> Temper {
  expect now >= @busy_until
  if not is_restore {
    var known = copy @radios
    if @unanswered_drop is some(dropped) { known[Int(dropped)].down_by = Set() }
    expect has_way_round(known, link, now - saving_time)
    expect not @radios[Int(link)].is_surely_steady(now - saving_time)
  } else if @radios[Int(link)].is_waiting_out(@min_hold, now) and @unanswered_drop != link {
    // It only comes back early if somebody needs it.
    expect not has_way_round(@radios, link, now)
      or now <= @radios[Int(link)].needed_at + saving_time
  }

  for waiting in Name.all {
    if not is_restore_due(@radios, waiting, @min_hold, now) {
      @radios[Int(waiting)].passed_by = none
    }

    @radios[Int(waiting)].check_passed_by(link, is_restore)
  }

  edit radio = @radios[Int(link)]
  @busy_until = now + min(radio.temper.takes, timeout)
  @withholding = if is_restore { none } else { link }
  if is_restore and radio.temper.is_done and radio.stray_end is some(end) and end <= now {
    radio.stray_end = none
  }

  radio.may_give_way = is_restore and not (radio.temper.is_done and radio.stray_end is none)
  radio.withholding_since = if is_restore { none } else { radio.withholding_since else now }
  radio.is_withhold_sound = not is_restore and radio.temper.is_done

  // A promise is kept once its restore starts, and a new withhold may have a new wait.
  if is_restore and @min_hold > 0s { radio.promised_at = none }
  if not is_restore { radio.is_held = true }
  if is_restore and not radio.temper.is_done {
    radio.retry_at = @busy_until + retry_delay
  } else if is_restore and radio.stray_end is some(end) {
    radio.retry_at = max(radio.retry_at, end + saving_time)
    radio.passed_by = none  // The next is a new wait, even if it's due before this one has ended.
  }

  radio.temper
}

fn Model.put_back(edit self, link: Name) {
  edit radio = @radios[Int(link)]
  radio.is_held = radio.stray_end is not none
}

// The `main` of the operator's command.
pub fn route() -> u8 {
  [action, name] = Env.args() else panic("it takes an action and a link")
  link = Name.from_name(name) else panic("there's no such link")
  is_restore = action == "restore"
  temper = Village.start_command(link, is_restore, Clock.now())
  if tasks.sleep(temper.takes) is not :woke or not temper.is_done { return 1 }

  if is_restore { Village.put_back(link) }
  0
}
