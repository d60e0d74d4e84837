// The months that suit a job.
import time

pub type Season = List<time.Month> where 1 <= it.size <= 12, "Choose at least one month."

// Names each run of months, as in "Feb–Mar, Sep". A run may go on past December.
pub fn describe(season: Season) -> Text {
  var runs = List<Text>()
  for first in 1..=12 {
    if not season.has(first) or season.has(month_after(first, 11)) { continue }
    var last: time.Month = first
    while season.has(month_after(last, 1)) { last = month_after(last, 1) }
    runs.push(
      if last == first { short_name(first) } else { "{short_name(first)}–{short_name(last)}" }
    )
  }

  // Only a season with no gap has no month that begins a run.
  if runs.is_empty() { "All year" } else { runs.join(", ") }
}

pub fn short_name(month: time.Month) -> Text { time.month_names[month - 1].first_bytes(3) }

fn month_after(month: time.Month, count: time.Month) -> time.Month { (month - 1 + count) % 12 + 1 }

expect describe([3, 9, 2]) == "Feb–Mar, Sep"
expect describe([1, 2, 11, 12]) == "Nov–Feb"
expect describe([1, 2, 3, 4, 5, 6, 7, 8, 9, 10, 11, 12]) == "All year"
