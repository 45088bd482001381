test "a malformed or out-of-range argument is refused" {
  line = each(
    "STATION ash 50",
    "STATION ash 50 0 0",
    "STATION ash 90.000001 0",
    "STATION ash 0 -180.000001",
    "STATION ash 0.1234567 0",
    "STATION ash north 0",
    "STATION a/b 50 0",
    "STATION {"a".repeat(33)} 50 0",
    "RENAME",
    "RENAME ash",
    "RENAME ash yew elm",
    "RENAME a.b yew",
    "RENAME a.b a.b",
    "RENAME ash {"a".repeat(33)}",
    "REPORT ash 2027-01-07T09",
    "REPORT ash 2027-01-07 1.5",
    "REPORT ash 2027-01-07T09 1.505",
    "REPORT ash 2027-01-07T09 NaN",
    "REPORT ash 2027-01-07T09 1000000.01",
    "NEXT",
    "NEXT 1.5",
    "FLAG 1 fine",
    "FLAG one good",
    "PUBLISHED ash",
    "HISTORY ash today",
    "SHOW -1",
    "STATUS now",
    "EXCLUDE",
    "EXCLUDE ash",
    "EXCLUDE a/b 2027-01-07T09",
    "EXCLUDE ash 2027-01-07",
    "EXCLUDE ash 2027-01-07T09 later",
    "EXCLUDE ash 2027-01-07T09 2027-01-07T08",
    "EXCLUDE ash 2027-01-07T09 2027-01-07T09 2027-01-07T09",
    "INCLUDE ash",
    "INCLUDE ash 2027-01-07T09 2027-01-07T08",
    "EXCLUDED a/b",
    "EXCLUDED ash birch",
  )
  expect parse(line) fails :bad_arguments
}

expect parse("") fails :unknown_command
expect parse("station ash 50 0") fails :unknown_command

test "no line makes the parser panic" (line: List<u8>) {
  _ = parse(line) catch _ { return }
}
