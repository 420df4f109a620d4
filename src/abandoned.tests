test "links are tried once each and in order, but none before its stray has ended" {
  var strays = Strays()
  strays.add("a", 3s, 0s)
  var abandoned = Abandoned.of(["a", "b", "c", "d"])
  expect abandoned.next_ready_at(strays) == 0s and abandoned.take_ready(strays, 0s) == "b"
  abandoned.remove("b")
  expect abandoned.take_ready(strays, 0s) == "c" and abandoned.take_ready(strays, 0s) == "d"
  expect abandoned.next_ready_at(strays) == 3s and abandoned.take_ready(strays, 3s - 1us) is none
  expect abandoned.take_ready(strays, 3s) == "a" and abandoned.take_ready(strays, 1h) is none
  expect abandoned.next_ready_at(strays) == forever and abandoned.by_name.keys() == ["a", "c", "d"]
}
