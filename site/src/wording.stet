// How dates and lengths of time are put into words.
import locale
import time { Date }

// Leaves out the year if it's this one, so that a date in another year stands out.
pub fn day(date: Date, today: Date) -> Text {
  locale.date(date, if date.year == today.year { :month_and_day } else { :medium })
}

pub fn days(count: Int) -> Text { count.with_noun("day", "days") }

pub fn rest(length: Int) -> Text {
  if length == 0 { "no rest" } else { "{length}-day rest" }
}
