test "a request is a link and its state, or the word status" {
  expect Request.parse(" hill-farm\tdown ") == :report("hill-farm", :down)
  expect Request.parse("status up") == :report("status", :up)
  expect Request.parse("status") == :status
  expect Request.parse(each("", "a", "a sideways", "a up now")) == :malformed
  expect Request.parse([0xff, ' ', 'u', 'p']) == :malformed
}

test "a status is one line, and reads back" (link: Text, use: status.Use, state: State?) {
  reply = Reply.status([status.Row { link, state, penalty: 5, use, returns: none }])
  (line, rest) = reply.line().cut('\n')
  expect Reply.parse(line) == reply and rest == ""
}
