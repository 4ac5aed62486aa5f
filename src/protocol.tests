test "no line makes the parser panic" (line: List<u8>) {
  _ = parse(line) catch _ { return }
}

test "a command with any arguments is parsed, or refused for its arguments" (
  arguments: List<List<u8>>,
) {
  line = concat([verbs[each(0..verbs.size)], " ", arguments.join(" ")])
  _ = parse(line) catch reason {
    expect reason == :bad_arguments
    return
  }
}

test "a READY is told from other lines just as the parser tells it" (before: u8, after: u8) {
  gap = each("", " ", "\t", "\r", "\u{b}", "\u{c}", "\u{a0}")
  verb = each(verbs)
  for line in [concat([gap, verb, gap, "1 cool 1"]), concat([[before], verb, [after]])] {
    is_known = (parse(line) is :command(_)) catch reason { reason is :bad_arguments }
    expect is_ready(line) == (is_known and verb == "READY")
  }
}

expect parse("") fails :unknown_command
expect parse("status") fails :unknown_command
expect parse("ABORT 9223372036854775808") fails :bad_arguments
expect parse("SET energy 5\u{1b}J") fails :bad_arguments
expect parse("SET energy {"5".repeat(257)}") fails :bad_arguments
expect parse("GET {"e".repeat(65)}") fails :bad_arguments
