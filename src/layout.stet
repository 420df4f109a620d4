// Reads the mesh's layout, which has a line such as `hill-farm hill farm` for each link.

// A name has to fit in a request to the daemon.
pub const max_name_bytes = 255

// Places are numbered in the order that the layout first names them.
pub type Place = u32

pub data Entry { name: Text, from: Place, to: Place }

pub table Problem | message: LogLine {
  wrong_shape     | "expected a link's name and the two places that it joins"
  option_name     | "a link's name can't begin with - or +"
  unprintable     | "a link's name can't have a control character"
  long_name       | "a link's name can't be longer than 255 bytes"
  repeated_name   | "an earlier link has the same name"
  same_place      | "a link has to join two different places"
  stray_hash      | "a name can't have a #, and a comment's # needs a space on each side"
}

pub data Invalid { line_number: Int, problem: Problem }

Invalid is Shown {
  fn text(self) -> LogLine { "line {@line_number} of the layout: {@problem.message}" }
}

// A name is passed to the operator's command, which mustn't take it for an option.
fn problem_with_name(name: Str) -> Problem? {
  if name.starts_with("-") or name.starts_with("+") { return :option_name }
  if name.char_list().any(char => char.is_unsafe_to_print()) { return :unprintable }
  if name.size > max_name_bytes { return :long_name }
  none
}

// Whether a layout could give a link this name.
pub fn is_name(text: Str) -> Bool {
  text.words().list() == [text] and not text.has('#') and problem_with_name(text) is none
}

// Returns none for a # that may be part of a name. If `house#1` and `house #2` were cut down to
// `house`, one house's link would pass for a way to the other.
fn words_before_comment(line: Str) -> List<Str>? {
  words = line.words().list()
  at = words.find_where(word => word.has('#')) else return words
  is_comment = words[at] == "#" or (at == 0 and words[at].starts_with("#"))
  if is_comment { copy words[..at] } else { none }
}

fn number_place(edit places: Map<Text, Place>, name: Str) -> Place {
  next = Place(places.size)
  places.get_or_insert(name, next)
}

pub fn parse(text: Str) -> List<Entry> {
  claim if succeeds { result.all_distinct(entry => entry.name) }

  var entries = List<Entry>(), names = Set<Text>(), places = Map<Text, Place>()
  for index, line in text.lines() {
    line_number = index + 1
    words = words_before_comment(line) else fail Invalid { line_number, problem: :stray_hash }
    if words.is_empty() { continue }

    [name, from, to] = words else fail Invalid { line_number, problem: :wrong_shape }
    if problem_with_name(name) is some(problem) { fail Invalid { line_number, problem } }
    if not names.add(name) { fail Invalid { line_number, problem: :repeated_name } }
    if from == to { fail Invalid { line_number, problem: :same_place } }

    entries.push(Entry {
      name,
      from: number_place(edit places, from),
      to: number_place(edit places, to),
    })
  }

  entries
}
