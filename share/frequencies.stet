// How often a job is wanted.

pub type DayCount = Int where 1 <= it <= 365, "Enter from 1 to 365 days."
pub type YearCount = Int where 1 <= it <= 10, "Enter from 1 to 10 years."
pub type Frequency = any_time | days(DayCount) | years(YearCount)

pub table describe(frequency: Frequency) -> Text {
  :any_time     => "Any time"
  :days(1)      => "Every day"
  :days(count)  => "Every {count} days"
  :years(1)     => "Every year"
  :years(count) => "Every {count} years"
}

expect describe(:days(1)) == "Every day" and describe(:years(10)) == "Every 10 years"
