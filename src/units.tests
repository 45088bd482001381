expect Hour.read("1970-01-02T01") == Hour(25)
expect Hour.read("9999-12-31T23")?.text() == "9999-12-31T23"

test "a malformed hour is refused" {
  text = each("2027-01-07", "2027-01-07T9", "2027-01-07T24", "2027-02-29T00", "1969-12-31T23")
  expect Hour.read(text) is none
}

test "an hour reads back as it was written" (hour: Hour) { expect Hour.read(hour.text()) == hour }
