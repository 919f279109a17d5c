expect ClockTime.read("00:00") == ClockTime { minutes: 0 }
expect ClockTime.read("23:59") == ClockTime { minutes: 1439 }
expect "{ClockTime { minutes: 545 }}" == "09:05"
expect "{ClockTime { minutes: minutes_per_day }}" == "24:00"

test "a time has to be HH:MM, within the day" {
  text = each("24:00", "12:60", "9:00", "09:0", "0900", "12:00:00", "+9:00", "12:+5", "12.00", "")
  expect ClockTime.read(text) is none
}

expect UtcOffset.read("+05:30") == UtcOffset { minutes: 330 }
expect UtcOffset.read("-00:30") == UtcOffset { minutes: -30 }
expect UtcOffset.read("-12:00") == UtcOffset { minutes: -720 }
expect UtcOffset.read("+14:00") == UtcOffset { minutes: 840 }

test "an offset has to have a sign, and be one that a clock can have" {
  expect UtcOffset.read(each("05:30", "+5:30", "+05", "+05:60", "-12:01", "+14:01", "-+05:30", "Z"))
    is none
}

test "an offset reads back as it's printed" (offset: UtcOffset) {
  expect UtcOffset.read("{offset}") == offset
}
