// Each monitor's last word on one link.
import ./penalty { Uptime }

pub type State = up | down

// Reports with no name all come from one monitor, which is none.
pub type Monitor = Text?

pub const max_monitors = 8

pub type Monitors = List<Monitor>
  where it.size <= max_monitors and every i in 0..it.size {
    every j in 0..i { it[i] != it[j] }
  }

pub data Word {
  monitor: Monitor,
  state: State,
  said_at: Uptime? = none,       // none if it was in an earlier run
  expires_at: Uptime = forever,  // only an up expires
}

pub fn Word.has_expired(self, now: Uptime) -> Bool { @state is :up and now >= @expires_at }

pub type Words {
  pub readonly all: List<Word> = [],      // in the order that they were said
  pub readonly up_until: Uptime? = none,  // the planner asks this too often to work it out
}
  claim @all.all_distinct(word => word.monitor)
  claim @all.size <= max_monitors

  // The link is up just while no monitor has it down, and some monitor's up hasn't expired.
  claim every time: Uptime {
    (@up_until is some(end) and time < end)
      == (@all.all(word => word.state is :up) and @all.any(word => time < word.expires_at))
  }

pub fn Words.new() -> Words { Words {} }

// What's left of the words of an earlier run.
pub fn Words.of_downs(monitors: Monitors) -> Words {
  claim result.down_by() == monitors and every word in result.all { word.state is :down }

  Words { all: monitors.map(monitor => Word { monitor, state: :down }) }
}

pub fn Words.down_by(self) -> Monitors {
  claim every monitor: Monitor {
    result.has(monitor) == any word in @all { word.monitor == monitor and word.state is :down }
  }

  @all.filter(word => word.state is :down).map(word => word.monitor)
}

pub fn Words.last_from(self, monitor: Monitor) -> Word? {
  @all.first_where(word => word.monitor == monitor)
}

pub fn Words.has_down(self) -> Bool { @all.any(word => word.state is :down) }

pub fn Words.is_up(self, now: Uptime) -> Bool { @up_until is some(end) and now < end }

// Keeps the word in place of the same monitor's last one, or if there's no room, of the oldest up.
// Returns false if there's no such up.
pub fn Words.put(edit self, word: Word) -> Bool {
  spec is_full = (old @all).size == max_monitors
    and every other in old @all { other.monitor != word.monitor }

  claim result == not (is_full and every other in old @all { other.state is :down })
  claim if result { @all.has(word) } else { self == old self }
  claim every kept in @all { kept == word or (old @all).has(kept) }

  // Another monitor's word is only lost to make room, and never if it's a down.
  claim every other in old @all {
    @all.has(other) or other.monitor == word.monitor or (is_full and other.state is :up)
  }

  if @all.find_where(other => other.monitor == word.monitor) is some(at) {
    _ = @all.remove(at)
  } else if @all.size == max_monitors {
    oldest_up = @all.find_where(other => other.state is :up) else return false
    _ = @all.remove(oldest_up)
  }

  @all.push(word)
  @up_until = if @all.any(kept => kept.state is :down) {
    none
  } else {
    @all.max_by(up => up.expires_at)?.expires_at
  }

  true
}
