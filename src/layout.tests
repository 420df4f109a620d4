test "places are numbered, two links may join the same ones, and comments are skipped" {
  text = "# the village\n\na hall hill\r\n  b\thill farm # the long one\nspare farm hill"
  expect parse(text) == [
    Entry { name: "a", from: 0, to: 1 },
    Entry { name: "b", from: 1, to: 2 },
    Entry { name: "spare", from: 2, to: 1 },
  ]
}

test "a comment that has a line to itself needs no space" {
  start = each("", "  ", "\u{feff}")
  expect parse("{start}#a hall hill\n## house#1").is_empty()
}

test "a mistake is reported with its line" {
  mistakes: List<(Text, Problem)> = [
    ("b hill", :wrong_shape),
    ("b hill old farm", :wrong_shape),
    ("--all hill farm", :option_name),
    ("b\u{0} hill farm", :unprintable),
    ("{"b".repeat(256)} hill farm", :long_name),
    ("a hill farm", :repeated_name),
    ("b hill hill", :same_place),
    ("b#2 hill farm", :stray_hash),
  ]
  for (line, problem) in mistakes {
    expect parse("a hall hill\n{line}") fails e and e == Invalid { line_number: 2, problem }
  }
}

test "a house number isn't taken for a comment" {
  house = each("house#", "house #")
  expect parse("a hall {house}1\nb hall {house}2") fails Invalid { line_number: 1, .. }
}

table Syllable | spelling: Str {
  word         | "farm"
  capital      | "Farm"
  accent       | "färm"
  digit        | "1"
  dash         | "-"
  dot          | "."
  semicolon    | ";"
  slashes      | "//"
  hash         | "#"
  one          | " #1"
  two          | " #2"
  second_word  | " east"
}

// Places that are taken for one would make a way round where there's none.
test "a layout is refused, or has just the places that were written" (names: [[Syllable; 2]; 2]) {
  places = names.map(name => "old{name.map(syllable => "{syllable.spelling}").join("")}")
  entries = parse("a hall {places[0]}\nb hall {places[1]}") catch _ {
    expect places.any(place => place.has(' ') or place.has('#'))
    return
  }

  expect entries.size == 2 and (entries[0].to == entries[1].to) == (places[0] == places[1])
}
