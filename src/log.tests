test "a log that falls behind keeps its first lines, and then says how many it lost" {
  var lines = Lines()
  for i in 0..1_005 { lines.add("line {i}") }
  for i in 0..1_000 { expect lines.next()?.unquoted() == "line {i}" }
  expect lines.next()?.unquoted() == "the log fell behind, and lost 5 of its lines"
  expect lines.next() is none
}
