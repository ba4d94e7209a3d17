fn season_on(day: Str) -> Season { of(time.Date.parse(day) else panic("that isn't a date")) }

test "a season is three whole months, and winter runs over the new year" {
  expect season_on(each("2026-03-01", "2026-05-31")).label() == "Spring 2026"
  expect season_on(each("2026-06-01", "2026-08-31")).label() == "Summer 2026"
  expect season_on(each("2026-09-01", "2026-11-30")).label() == "Fall 2026"
  expect season_on(each("2026-12-01", "2027-02-28")).label() == "Winter 2026–27"
  expect season_on("2000-01-15").label() == "Winter 1999–00"
}

test "a later day is never in an earlier season" (one: time.Date, other: time.Date) {
  expect of(min(one, other)) <= of(max(one, other))
}
