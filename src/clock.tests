test "every time of day reads back" {
  expect Time.read("06:15") == Time { minute: 375 }
  for minute in 0..1440 { expect Time.read(Time { minute }.text()) == Time { minute } }
}

test "a time is exactly HH:MM, within one day" {
  text = each("", "0600", "6:00", "06:0", "006:00", "24:00", "06:60", "+6:00", " 6:00", "06:00:00")
  expect Time.read(text) is none
}
