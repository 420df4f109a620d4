// Plays an operator's command whose withholds take effect even if it's killed, as when it has
// called a helper. It's for a farm with two links.
import tasks
import unix { Process }

data Effect { link: Text, is_withhold: Bool, at: Moment }

pub type Routes { effects: List<Effect> = [], withhold_time: Duration = 0s, last_pid: Int? = none }

pub shared port Router = Routes { set_withhold_time, last_command, is_any_withheld, begin }

pub fn Routes.new() -> Routes { Routes {} }

pub fn Routes.set_withhold_time(edit self, time: Duration) { @withhold_time = time }

pub fn Routes.last_command(self) -> Int? { @last_pid }

// Whether the link is withheld once all that has begun has taken effect.
fn Routes.ends_up_withheld(self, link: Str) -> Bool {
  own = @effects.filter(effect => effect.link == link)
  own.sorted_by(effect => effect.at).last()?.is_withhold == true
}

pub fn Routes.is_any_withheld(self) -> Bool { @ends_up_withheld("a") or @ends_up_withheld("b") }

// Returns how long the command takes.
fn Routes.begin(edit self, link: Str, is_withhold: Bool, pid: Int, now: Moment) -> Duration {
  takes = if is_withhold { @withhold_time } else { 0s }
  @effects.push(Effect { link, is_withhold, at: now + takes })
  @last_pid = pid
  expect not (@ends_up_withheld("a") and @ends_up_withheld("b"))  // The farm is never cut off.
  takes
}

// The `main` of the operator's command.
pub fn route_by_helper() -> u8 {
  [action, link] = Env.args() else panic("it takes an action and a link")
  takes = Router.begin(link, action == "withhold", Process.pid(), Clock.now())

  // A simulated sleep is only exact to a millisecond, and it mustn't exit before its effect.
  if tasks.sleep(takes + 1ms) is :woke { 0 } else { 1 }
}
