import tzdata

fn day_in(zone_name: Str, date: Str) -> Period {
  day = time.Date.read(date) else panic("that's a date")
  Period.of(tzdata.load(zone_name) else panic("that's a zone"), day, day)
    else panic("it has an end")
}

fn kinds(period: Period) -> List<Int> {
  [Int(period.hour_kind(period.start))] + period.hour_marks().map(at => Int(period.hour_kind(at)))
}

test "days and hours follow the store's clock" {
  monday = day_in("Asia/Tokyo", "2027-01-04")
  expect "{monday.start}" == "2027-01-03T15:00:00.000Z" and monday.end == monday.start + 24h
  expect monday.has(monday.start) and not monday.has(monday.end)
  expect kinds(monday) == List.filled_by(24, hour => hour)
  expect kinds(day_in("Asia/Kathmandu", "2027-01-08")) == List.filled_by(24, hour => hour)
  expect kinds(day_in("Asia/Tokyo", "2027-01-09")) == List.filled_by(24, hour => 24 + hour)
}

test "a change of the clocks skips an hour, or repeats one" {
  expect kinds(day_in("Europe/London", "2027-03-28"))[..3] == [24, 26, 27]
  expect kinds(day_in("Europe/London", "2027-10-31"))[..4] == [24, 25, 25, 26]
  expect kinds(day_in("Australia/Lord_Howe", "2027-10-03")).size == 24
}
