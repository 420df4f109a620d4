// Each monitor's last word on one link.

pub type State = up | down

// Reports with no name all come from one monitor, which is none.
pub type Monitor = Text?

pub data Word { monitor: Monitor, state: State }

pub type Words { pub readonly all: List<Word> = [] }  // in the order that they were said
  claim @all.all_distinct(word => word.monitor)

pub fn Words.new() -> Words { Words {} }

pub fn Words.last_from(self, monitor: Monitor) -> Word? {
  @all.first_where(word => word.monitor == monitor)
}

pub fn Words.has_down(self) -> Bool { @all.any(word => word.state is :down) }

pub fn Words.put(edit self, word: Word) {
  // It replaces the same monitor's word, and no other's.
  claim every other: Word {
    @all.has(other) == (other == word or (other.monitor != word.monitor and (old @all).has(other)))
  }

  @all.retain(other => other.monitor != word.monitor)
  @all.push(word)
}
