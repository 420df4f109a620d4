// What one run of the daemon leaves for the next.
import json { Json }
import time
import ./abandoned { Abandoned }
import ./clocks { Stamp }
import ./layout
import ./links { Link }
import ./penalty { Penalty, Points, Uptime, is_plausible }
import ./strays { Limits }
import ./words { Monitors, State, Words }

// All that the daemon saves, and all that it starts from.
pub data Ledger {
  mesh: List<Link>,
  abandoned: Abandoned = Abandoned.of([]),
  strays: Limits = Map(),
}

// A ledger as state.json holds it.
pub data Snapshot { at: Stamp, links: Map<Text, SavedLink>, strays: Limits = Map() }

pub Snapshot is Json { is_saved = true }

pub data SavedLink {
  reported: State?,
  down_by: Monitors = [],
  points_at_drop: Points,
  ms_since_drop: time.Milliseconds,
  was_flapping: Bool,
  may_be_withheld: Bool,
}

// The file says `up` for any link that has been reported and has no down, even if it's silent. No
// up outlasts a restart, so that only tells the next run that a down would be a drop.
fn reported_field(link: Link) -> State? {
  if link.words.has_down() { :down } else if link.heard is :not_yet { none } else { :up }
}

fn SavedLink.of(link: Link, now: Uptime) -> SavedLink {
  SavedLink {
    reported: reported_field(link),
    down_by: link.words.down_by(),
    points_at_drop: link.penalty.points_at_drop,
    ms_since_drop: now - link.penalty.dropped_at,
    was_flapping: link.penalty.was_flapping,
    may_be_withheld: link.service is not :in_use,
  }
}

// `saved_at` is the time of the save, by this run's clock.
fn SavedLink.resume(self, entry: layout.Entry, saved_at: Uptime) -> Link {
  // Before monitors had names, a file only said that the link was down.
  down_by: Monitors = if @reported == :down and @down_by.is_empty() { [none] } else { @down_by }
  Link {
    ..Link.of(entry),
    words: Words.of_downs(down_by),
    heard: if @reported is none { :not_yet } else { :in_earlier_run },
    penalty: Penalty {
      dropped_at: saved_at - @ms_since_drop,
      points_at_drop: @points_at_drop,
      was_flapping: @was_flapping,
    },
    service: if @may_be_withheld { :unsure } else { :in_use },
  }
}

// A restart leaves the downs and the penalty as they were, but that's older by the time away.
pub proof fn penalty_outlasts_restart(
  link: Link,
  entry: layout.Entry,
  stopped: Uptime,
  started: Uptime,
  away: Duration,
) {
  require every time in [link.penalty.dropped_at, stopped, started, away] { is_plausible(time) }

  claim if SavedLink.of(link, stopped).resume(entry, started - away) returns resumed {
    started - resumed.penalty.dropped_at == stopped - link.penalty.dropped_at + away
      and resumed.penalty.points_at_drop == link.penalty.points_at_drop
      and resumed.penalty.was_flapping == link.penalty.was_flapping
      and reported_field(resumed) == reported_field(link)
      and resumed.words.down_by() == link.words.down_by()
      and (resumed.service is :in_use) == (link.service is :in_use)
      and resumed.heard is not :in_this_run
  }
}

pub spec fn are_named_once(ledger: Ledger) -> Bool {
  ledger.mesh.all_distinct(link => link.name)
    and every link in ledger.mesh { not ledger.abandoned.has(link.name) }
}

pub spec fn may_be_withheld(name: Text, ledger: Ledger) -> Bool {
  ledger.abandoned.has(name)
    or any link in ledger.mesh { link.name == name and link.service is not :in_use }
}

pub fn Snapshot.of(ledger: Ledger, now: Stamp) -> Snapshot {
  claim result.at == now and result.strays == ledger.strays
  claim if are_named_once(ledger) {
    every link in ledger.mesh {
      result.links.get(link.name) == SavedLink.of(link, now.uptime)
    }
  }

  claim every name, _ in ledger.abandoned.by_name {
    result.links.get(name)?.may_be_withheld == true
  }

  var by_name = Map.of(ledger.mesh, link => (link.name, SavedLink.of(link, now.uptime)))
  for name, _ in ledger.abandoned.by_name {
    by_name[name] = SavedLink {
      reported: none,
      points_at_drop: 0,
      ms_since_drop: 0s,
      was_flapping: false,
      may_be_withheld: true,
    }
  }

  Snapshot { at: now, links: by_name, strays: ledger.strays }
}

// No link drops a trillion times, and a number near Int's limit would overflow at the next drop.
const most_believable_points = 1_000_000_000_000_000

// No report could clear a down under a name that the socket refuses.
fn SavedLink.has_bad_name(self) -> Bool {
  @down_by.any(monitor => monitor is some(name) and not layout.is_name(name))
}

// Returns none if the file is damaged.
pub fn Snapshot.decode(file: [u8]) -> Snapshot? {
  // What was written reads back, unless its numbers or names are impossible.
  claim every written: Snapshot {
    if json.spells(file, written) and every _, link in written.links {
      link.ms_since_drop >= 0s
        and link.points_at_drop <= most_believable_points
        and not link.has_bad_name()
    } {
      result == written
    }
  }

  snapshot = try json.try_decode<Snapshot>(try file.utf8())
  for _, link in snapshot.links {
    if link.ms_since_drop < 0s or link.points_at_drop > most_believable_points { return none }
    if link.has_bad_name() { return none }
  }

  snapshot
}

pub fn Snapshot.resume(self, entries: [layout.Entry], now: Stamp) -> Ledger {
  claim result.mesh.size == entries.size and every at, link in result.mesh {
    link.name == entries[at].name
      and link.from == entries[at].from
      and link.to == entries[at].to
      and link.heard is not :in_this_run
      and link.words.all.all(word => word.state is :down)
  }

  claim result.abandoned == @abandoned(entries) and result.strays == @strays

  saved_at = now.uptime - now.since(@at)
  mesh = entries.map(entry => match @links.get(entry.name) {
    some(link) => link.resume(entry, saved_at)
    none => Link.of(entry)
  })

  Ledger { mesh, abandoned: @abandoned(entries), strays: @strays }
}

// Every link that may be withheld, whatever the layout says.
pub fn Snapshot.marked(self) -> List<Text> {
  claim every name: Text {
    result.has(name) == (@links.get(name)?.may_be_withheld == true)
  }

  @links.filter_map((name, link) => if link.may_be_withheld { name } else { none })
}

// Those of them that have been taken out of the layout.
fn Snapshot.abandoned(self, entries: [layout.Entry]) -> Abandoned {
  claim every name: Text {
    result.has(name)
      == (@links.get(name)?.may_be_withheld == true
        and every entry in entries { entry.name != name })
  }

  names = Set.of(entries.map(entry => entry.name))
  Abandoned.of(@marked().filter(name => not names.has(name)))
}

// Every link that's still in the layout gets its own penalty and downs, wherever it's listed now.
pub proof fn snapshot_keeps_every_penalty(
  ledger: Ledger,
  stopped: Stamp,
  entries: [layout.Entry],
  started: Stamp,
) {
  require are_named_once(ledger)
  require every time in [stopped.uptime, started.uptime, started.since(stopped)] {
    is_plausible(time)
  }

  claim if Snapshot.of(ledger, stopped).resume(entries, started) returns resumed {
    every link in ledger.mesh {
      every back in resumed.mesh {
        if back.name == link.name and is_plausible(link.penalty.dropped_at) {
          started.uptime - back.penalty.dropped_at
              == stopped.uptime - link.penalty.dropped_at + started.since(stopped)
            and back.penalty.points_at_drop == link.penalty.points_at_drop
            and back.penalty.was_flapping == link.penalty.was_flapping
            and reported_field(back) == reported_field(link)
            and back.words.down_by() == link.words.down_by()
        }
      }
    }
  }
}

// The next run knows of every link that may be withheld, however the layout has changed.
pub proof fn snapshot_forgets_no_withheld_link(
  ledger: Ledger,
  stopped: Stamp,
  entries: [layout.Entry],
  started: Stamp,
  name: Text,
) {
  require are_named_once(ledger), may_be_withheld(name, ledger)

  claim if Snapshot.of(ledger, stopped).resume(entries, started) returns resumed {
    may_be_withheld(name, resumed)
  }
}
