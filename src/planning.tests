fn on(text: Str) -> Date { Date.parse(text) else panic("not a date") }

fn slip_of(season: Season, ready: Str, later: Str) -> Text {
  found = slip(season, on(ready), on(later)) else return "none"
  "{found.from} to {found.to}"
}

test "the day turns at midnight in Saitama" {
  expect today(time.parse("2027-12-31T14:59:59Z") else never) == on("2027-12-31")
  expect today(time.parse("2027-12-31T15:00:00Z") else never) == on("2028-01-01")
}

test "a rest counts the day of the work, and leap days" {
  expect rest_end(on("2027-03-01"), 30) == on("2027-03-31")
  expect rest_end(on("2028-02-01"), 29) == on("2028-03-01")
  expect rest_end(on("2027-03-01"), 0) == on("2027-03-01")
}

test "a tree is ready when its longest rest ends, which may not be its latest" {
  expect ready_on([on("2027-05-01"), on("2027-03-10")], on("2027-03-05")) == on("2027-05-01")
  expect ready_on([on("2026-05-01")], on("2027-03-05")) == on("2027-03-05")
  expect ready_on([], on("2027-03-05")) == on("2027-03-05")
}

test "a job waits for its season, this year or next" {
  expect earliest([3, 2], on("2027-03-31")) == on("2027-03-31")
  expect earliest([3, 2], on("2027-04-01")) == on("2028-02-01")
  expect earliest([9, 3], on("2027-04-01")) == on("2027-09-01")
}

fn due_after(season: Season, frequency: Frequency, last: Str) -> Text {
  "{due_day(season, frequency, on(last)) else return "always"}"
}

test due_after {
  [3], :any_time, "2027-03-01"                                     => "always"
  [3], :days(365), "2027-03-01"                                    => "2028-02-29"
  [3, 2], :years(4), "2027-02-20"                                  => "2031-02-01"
  [3, 2], :years(10), "2028-02-29"                                 => "2038-02-01"
  [11, 12, 1, 2], :years(2), "2027-02-10"                          => "2028-11-01"
  [11, 12, 1, 2], :years(2), "2026-03-05"                          => "2028-03-01"
  [3, 4, 9, 10], :years(1), "2026-10-31"                           => "2027-09-01"
  [1, 2, 3, 4, 5, 7, 8, 9, 10, 11, 12], :years(1), "2027-05-31"    => "2027-07-01"
  [1, 2, 3, 4, 5, 6, 7, 8, 9, 10, 11, 12], :years(2), "2027-02-10" => "2029-02-01"
  [2, 2, 2, 2, 2, 2, 3, 3, 3, 3, 3, 3], :years(1), "2027-03-10"    => "2028-02-01"
}

test "a season may end in the next year, or never" {
  expect season_end([11, 12, 1, 2], on("2027-11-15")) == on("2028-02-29")
  expect season_end(every_month, on("2027-11-15")) is none
}

test "a job slips only if the rest outlasts its season" {
  expect slip_of([3], "2027-03-01", "2027-03-31") == "none"
  expect slip_of([3], "2027-03-01", "2027-04-01") == "2027-03-01 to 2028-03-01"
  expect slip_of([12, 1], "2027-12-20", "2028-01-10") == "none"
  expect slip_of([3, 9], "2027-03-20", "2027-04-10") == "2027-03-20 to 2027-09-01"
}

test "a season that hasn't begun can be lost, but one that's already lost isn't lost again" {
  expect slip_of([4], "2027-03-01", "2027-05-01") == "2027-04-01 to 2028-04-01"
  expect slip_of([2], "2027-03-01", "2027-05-01") == "none"
  expect slip_of([3], "2027-03-01", "2028-03-05") == "2027-03-01 to 2028-03-05"
}

type Days = Int where 0 <= it <= 1_825

test "the dates agree with turning a calendar's pages" (season: Season, start: Days, rest: Days) {
  ready = rest_end(on("2027-01-01"), start)
  later = rest_end(ready, rest)
  var day = ready
  while not season.has(day.month) { day = day.plus_days(1) else never }
  expect earliest(season, ready) == day

  var has_closed = false
  while day < later or not season.has(day.month) {
    if not season.has(day.month) { has_closed = true }
    day = day.plus_days(1) else never
  }

  expect slip(season, ready, later)?.to == if has_closed { some(day) } else { none }
}
