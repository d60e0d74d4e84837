// Works out when a job can next be done. Everything here is a plain function of dates and months.
import time { Date }
import ../share/frequencies { Frequency }
import ../share/seasons { Season }
import ./promises

const every_month: [time.Month] = [1, 2, 3, 4, 5, 6, 7, 8, 9, 10, 11, 12]

// The date in Saitama. Japan's clocks are nine hours ahead of UTC all year.
pub fn today(now: Moment) -> Date {
  spec days = (now.ms() + 9 * 3_600_000).floor_div(86_400_000)
  claim if 0 <= days <= 2_932_896 { time.epoch_day(result) == days }  // from 1970 to 9999

  time.date(now + 9h)
}

// The first day after the rest that work on `day` begins. Other rests may still be running then.
pub fn rest_end(day: Date, rest_days: Int) -> Date {
  claim time.days_between(day, result) == rest_days

  proof time.date_round_trip_from_day(time.epoch_day(day) + rest_days)
  day.plus_days(rest_days) else panic("no rest runs past the year 9999")
}

// When the whole tree is ready: the first day from today on which all of these rests have ended.
pub fn ready_on(rest_ends: [Date], today: Date) -> Date {
  claim result >= today and every end in rest_ends { result >= end }
  claim result == today or rest_ends.has(result)

  max(today, rest_ends.max() else today)
}

// When a job that was done on `last` is due again, or none if it's wanted any time. Years go by
// seasons, so that late work doesn't creep later.
pub fn due_day(season: Season, frequency: Frequency, last: Date) -> Date? {
  claim (result is none) == (frequency is :any_time)
  claim if result is some(due) {
    every day: Date {
      (day >= due) == promises.is_due_after(season, frequency, last, day)
    }
  }

  // Whatever its months, a job is never due again at once, and never kept waiting longer than
  // asked.
  claim if result is some(due) { due > last }
  claim if frequency is :years(count) and result is some(due) {
    (due.year - count, due.month, due.day) <= (last.year, last.month, last.day)
  }

  due = match frequency {
    :any_time => return none
    :days(count) => last.plus_days(count)
    :years(count) => last.with_day(1).plus_months(12 * count - months_into(season, last.month))
  }

  due else panic("nothing is due past the year 9999")
}

// How many of the season's months lead up to this one without a break. A month that's out of season
// is in no run, and a season that lasts all year has no beginning, so both give 0.
fn months_into(season: Season, month: time.Month) -> Int {
  claim 0 <= result <= 10 and promises.counts_from(season, month, result)
  claim every back in 0..12 {
    if promises.counts_from(season, month, back) { back == result }
  }

  if not season.has(month) { return 0 }
  for count in 0..11 {
    invariant every step in 0..=count { promises.suited(season, month, step) }

    if not season.has((month + 10 - count) % 12 + 1) { return count }
  }

  0
}

// The earliest date for a job, on a tree that's ready on `ready`.
pub fn earliest(season: Season, ready: Date) -> Date {
  claim season.has(result.month) and result >= ready
  claim every day: Date {
    if ready <= day < result { not season.has(day.month) }
  }

  first_day_in(season, ready) else panic("every season has a month")
}

// The first day from `from` on that's out of season, or none if the season lasts all year.
pub fn next_gap(season: Season, from: Date) -> Date? {
  claim if result is some(gap) { not season.has(gap.month) and gap >= from }
  claim every day: Date {
    if day >= from and not season.has(day.month) { result is some(gap) and gap <= day }
  }

  first_day_in(every_month.filter(month => not season.has(month)), from)
}

// The last day of the stretch of the season that `day` is in, or none if it lasts all year.
pub fn season_end(season: Season, day: Date) -> Date? { next_gap(season, day)?.plus_days(-1) }

// A job that could have been done on `from` would have to wait until `to`, in a later season.
pub data Slip { from: Date, to: Date }

// What happens to a job if the tree's rest is made to last until `later`, and not `ready`. It slips
// if its season closes in between. Waiting within a season is no slip, even over New Year.
pub fn slip(season: Season, ready: Date, later: Date) -> Slip? {
  spec before = earliest(season, ready)
  spec after = earliest(season, later)
  claim (result is not none) == any day: Date { before < day < after and not season.has(day.month) }
  claim if result is some(found) { found.from == before and found.to == after }

  // Nobody loses a season unwarned. With no slip, the job waits no longer than the new rest itself.
  claim if result is none { after <= max(before, later) }

  (from, to) = (earliest(season, ready), earliest(season, later))
  if next_gap(season, from) is some(gap) and gap < to { Slip { from, to } } else { none }
}

fn first_day_in(months: [time.Month], from: Date) -> Date? {
  claim (result is none) == months.is_empty()
  claim if result is some(first) { months.has(first.month) and first >= from }
  claim every day: Date {
    if day >= from and months.has(day.month) { result is some(first) and first <= day }
  }

  if months.has(from.month) { return from }
  (year, month) = match months.filter(month => month > from.month).min() {
    some(later_this_year) => (from.year, later_this_year)
    none => (from.year + 1, try months.min())
  }

  Date.of(year, month, 1) else panic("no season is looked for past the year 9999")
}
