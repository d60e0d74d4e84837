// A strip of the months ahead, which shows a job's season, the tree's rest, the wait until the job
// is due and the earliest date.
import time { Date }
import ../../share/seasons
import ../../src/plans { JobPlan, TreePlan }

// This is enough to show a season that comes round again a year from now.
const month_count = 14

fn months_from(today: Date) -> List<Date> {
  var months = List<Date>()
  for offset in 0..month_count {
    if today.with_day(1).plus_months(offset) is some(first) { months.push(first) }
  }

  months
}

// How far along the strip a day begins, as a percentage. It's over 100 past the strip's end.
fn place(day: Date, today: Date) -> F64 {
  whole_months = (day.year - today.year) * 12 + day.month - today.month
  part = F64(day.day - 1) / F64(time.days_in_month(day.year, day.month))
  (F64(whole_months) + part) * 100.0 / F64(month_count)
}

pub view MonthScale(today: Date) {
  <div class="month-scale" aria-hidden="true">
    for first in months_from(today) key first {
      <span class.new-year={first.month == 1}>
        if first.month == 1 { <b>{first.year}</b> }
        <span class="wide-only">{seasons.short_name(first.month)}</span>
        <span class="narrow-only">{seasons.short_name(first.month).first_bytes(1)}</span>
      </span>
    }
  </div>
}

// All that this shows is also written beside it, so screen readers skip it.
pub view Timeline(plan: TreePlan, job: JobPlan) {
  live now = place(plan.today, plan.today)
  live earliest = place(job.earliest, plan.today)

  <div class="timeline tint-{job.details.symbol.name}" aria-hidden="true">
    for first in months_from(plan.today) key first {
      <span class="month" class.suits={job.details.months.has(first.month)}></span>
    }
    <span class="past" style.width="{@now.round_to(1)}%"></span>
    if plan.rest is some(rest) {
      <Stretch class="rest" today={plan.today} until={rest.rest_end}/>
    }
    if job.due > plan.today {
      <Stretch class="not-due" today={plan.today} until={job.due}/>
    }
    if @earliest < 100.0 {
      <span class="earliest" style.left="{@earliest.round_to(1)}%"></span>
    }
  </div>
}

// The part of the strip from today until this day, or to the strip's end.
view Stretch(today: Date, until: Date, ...span) {
  live now = place(today, today)
  live length = min(100.0, place(until, today)) - @now

  <span style.left="{@now.round_to(1)}%" style.width="{@length.round_to(1)}%" ...></span>
}

pub view TimelineKey() {
  <p class="timeline-key" aria-hidden="true">
    <span><i class="key-season"></i>"In season"</span>
    <span><i class="rest"></i>"Resting"</span>
    <span><i class="not-due"></i>"Not due"</span>
    <span><i class="earliest"></i>"Earliest date"</span>
  </p>
}
