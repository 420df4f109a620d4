import ./status

test "a request is a link and its state, or the word status or monitors" {
  expect Request.parse(" hill-farm\tdown ") == :report(none, "hill-farm", :down)
  expect Request.parse("status up") == :report(none, "status", :up)
  expect Request.parse("status") == :status
  expect Request.parse("monitors") == :monitors
  expect Request.parse("monitors up") == :report(none, "monitors", :up)
  expect Request.parse(each("", "a", "a sideways", "a up now")) == :malformed
  expect Request.parse([0xff, ' ', 'u', 'p']) == :malformed
}

test "a report may begin with its monitor's name" {
  expect Request.parse("from hall a down") == :report("hall", "a", :down)
  expect Request.parse("from from from up") == :report("from", "from", :up)
  expect Request.parse("from up") == :report(none, "from", :up)
  expect Request.parse(each("from a up", "from hall a", "by hall a up", "from x y a up"))
    == :malformed
}

test "a monitor's name follows the rules for a link's" {
  longest = "x".repeat(255)
  expect Request.parse("from {longest} {longest} down") == :report(longest, longest, :down)
  for name in ["-", "-x", "+x", "#", "x#1", "x\u{1b}", "{longest}x"] {
    expect Request.parse("from {name} a up") == :bad_monitor
  }
}

test "a status is one line, and reads back" (
  link: Text,
  use: status.Use,
  state: status.Condition?,
) {
  rows: List<status.Row> = [status.Row { link, state, penalty: 5, use, returns: none }]
  (line, rest) = Reply.of_rows(rows).line().cut('\n')
  expect Reply.parse(line) is some(:listing(text))
    and json.try_decode<List<status.Row>>(text) == rows
  expect rest == ""
}
