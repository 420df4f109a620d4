// Lists each monitor's last word on each link, so that the operator can see which needs a visit.
import json { Json }
import unicode
import ./links { Link }
import ./penalty { Uptime }
import ./words { Monitor, State, Word }

pub data Row {
  link: Text,
  monitor: Monitor,
  state: State,
  expired: Bool,
  age_seconds: Int?,  // none until a down from an earlier run is repeated
}

pub Row is Json { writes_null = true }

fn Row.of(link: Str, word: Word, now: Uptime) -> Row {
  Row {
    link,
    monitor: word.monitor,
    state: word.state,
    expired: word.has_expired(now),
    age_seconds: word.said_at.map(time => (now - time).seconds()),
  }
}

pub fn rows(mesh: [Link], now: Uptime) -> List<Row> {
  mesh.flat_map(link => {
    // No name is empty, so the unnamed monitor comes first.
    by_name = link.words.all.sorted_by(word => word.monitor else "")
    by_name.map(word => Row.of(link.name, word, now))
  })
}

pub fn as_table(listing: [Row]) -> Text {
  var lines: List<List<Text>> = [["LINK", "MONITOR", "SAYS", "AGE"]]
  for row in listing {
    says: Text = if row.expired { "up, expired" } else { row.state.name }
    age: Text = if row.age_seconds is some(seconds) { "{seconds}s" } else { "unknown" }
    lines.push([row.link, row.monitor else "-", says, age])
  }

  unicode.format_table(lines, [])
}
