import ./samples { at, berlin, zone_of }

fn in_berlin(text: Str) -> List<Window> { parse(text, zone_of(berlin)) }

test "windows are read in local time, and sorted" {
  text =
    "# Agreed with the unions\r\n2027-07-03 22:00 1h30m\r\n\r\n 2027-02-06  22:00  2d # all weekend"
  expect in_berlin(text) == [
    Window { start: at("2027-02-06 21:00"), length: 48h },
    Window { start: at("2027-07-03 20:00"), length: 90m },
  ]
}

test "a window may be short" { expect in_berlin("2027-02-06 22:00 1m")[0].length == 1m }

test "a mistake is reported with its line" {
  line = each(
    "Saturday 22:00 4h",
    "2027-02-30 22:00 4h",
    "2027-02-06 25:00 4h",
    "2027-02-06 22:00",
    "2027-02-06 22:00 0s",
    "2027-02-06 22:00 -1h",
    "2027-02-06 22:00 4",
  )
  expect in_berlin("\n{line}") fails BadLine { number: 2, mistake: :malformed }
}

test "windows may touch, but not overlap" {
  expect in_berlin("2027-02-06 22:00 2h\n2027-02-07 00:00 1h").size == 2
  expect in_berlin("2027-02-06 23:59 1h\n2027-02-06 22:00 2h") fails BadLine {
    number: 1,
    mistake: :overlap,
  }
}

test "a time that's skipped is refused, and one that's repeated means the first" {
  expect in_berlin("2027-03-28 02:30 1h") fails BadLine { number: 1, mistake: :skipped_time }
  expect in_berlin("2027-10-31 02:30 1h")[0].start == at("2027-10-31 00:30")
}
