// Links that may still be withheld, though they've been taken out of the layout. Each gets one try
// at a restore in each run, since its radio may be gone for good. So that try has to come after any
// stray withhold.
import ./penalty { Uptime }
import ./strays { Strays }

pub type Abandoned {
  pub readonly by_name: Map<Text, Progress> = Map(),  // in the order that they're tried
}

pub type Progress = untried | tried

pub fn Abandoned.of(names: [Text]) -> Abandoned {
  claim every name: Text { result.has(name) == names.has(name) }

  Abandoned { by_name: Map.of(names, name => (name, :untried)) }
}

pub fn Abandoned.has(self, name: Str) -> Bool { @by_name.has(name) }

// When the next link is ready for its try, or `forever` if all have had theirs.
pub fn Abandoned.next_ready_at(self, strays: Strays) -> Uptime {
  var earliest = forever
  for name, progress in @by_name {
    if progress is :untried { earliest = min(earliest, strays.clear_at(name)) }
  }

  earliest
}

// Returns the first link that's ready for its try, which it now counts as having had.
pub fn Abandoned.take_ready(edit self, strays: Strays, now: Uptime) -> Text? {
  claim if result is some(name) { (old @by_name).get(name) == :untried }
  claim every name: Text { @has(name) == (old self).has(name) }

  for name, edit progress in @by_name {
    if progress is :untried and strays.clear_at(name) <= now {
      progress = :tried
      return name
    }
  }

  none
}

// Notes that the link has been restored.
pub fn Abandoned.remove(edit self, restored: Str) {
  claim every name: Text { @has(name) == ((old self).has(name) and name != restored) }

  @by_name.retain((name, _) => name != restored)
}
