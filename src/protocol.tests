test "no line makes the parser panic" (line: List<u8>) {
  _ = parse(line) catch _ { return }
}

test "a command with any arguments is parsed, or refused for its arguments" (
  arguments: List<List<u8>>,
) {
  line = concat([verbs[each(0..verbs.size)], " ", arguments.join(" ")])
  _ = parse(line) catch reason {
    expect reason == :bad_arguments
    return
  }
}

expect parse("") fails :unknown_command
expect parse("status") fails :unknown_command
expect parse("ABORT 9223372036854775808") fails :bad_arguments
expect parse("SET energy 5\u{1b}J") fails :bad_arguments
expect parse("SET energy {"5".repeat(257)}") fails :bad_arguments
expect parse("GET {"e".repeat(65)}") fails :bad_arguments
