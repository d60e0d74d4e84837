// Explains what a piece of work would mean for a tree.
import icons { Icon }
import locale
import time { Date }
import ../../share/seasons
import ../../src/dues { TooSoon }
import ../../src/journal { Clash }
import ../../src/outlook { Outlook }
import ../../src/plans { Delay, JobPlan }
import ../../src/recording { Warned }
import ./wording

pub view Consequences(outlook: Outlook, job: JobPlan, today: Date) {
  <div class="consequences" role="status">
    if not outlook.clashes.is_empty() {
      <Clashes clashes={outlook.clashes} day={outlook.day} today={today}/>
    }
    if not job.details.months.has(outlook.day.month) {
      <p class="out-of-season">
        <Icon name={icons.calendar_x}/>
        "{locale.month_name(outlook.day.month)} is out of season for this job, which suits {seasons.describe(job.details.months)}."
      </p>
    }
    <TooSoonWarning too_soon={outlook.too_soon}/>
    <Delays delays={outlook.delays} today={today} cause="This"/>
    if outlook.ready_on > today {
      <p class="rest-ahead">
        <Icon name={icons.moon}/>
        "Afterward the tree rests until {wording.day(outlook.ready_on, today)}."
      </p>
    }
  </div>
}

pub view TooSoonWarning(too_soon: TooSoon?) {
  if too_soon is some(found) {
    <p class="too-soon">
      <Icon name={icons.hourglass}/>
      "It's too soon for this job. It was last done on {locale.date(found.last_done)}, and is due on {locale.date(found.due)}."
    </p>
  }
}

// The entries that work on `day` runs into.
pub view Clashes(clashes: List<Clash>, day: Date, today: Date) {
  <ul class="clashes">
    for entry in clashes {
      <li>
        "{entry.author} recorded " <b>{entry.job}</b> " for {wording.day(entry.day, today)}, "
        if entry.day <= day {
          "so the tree rests until {wording.day(entry.rest_end, today)}."
        } else {
          "which would fall in the rest after this job."
        }
      </li>
    }
  </ul>
}

// `cause` begins each sentence.
pub view Delays(delays: List<Delay>, today: Date, cause: Str) {
  if not delays.is_empty() {
    <ul class="delays">
      for delay in delays {
        <li>
          <Icon name={icons.triangle_alert}/>
          <span>
            "{cause} would push " <b>{delay.job}</b>
            " past its season{years_words(delay, today)}, to {locale.date(delay.to)}."
          </span>
        </li>
      }
    </ul>
  }
}

// What the server is told of the warnings on the screen, so that it can refuse to cost any more.
pub fn warned_of(delays: [Delay]) -> Warned { Map.of(delays, delay => (delay.job_id, delay.to)) }

// A job with two seasons a year can miss one and still be done in the other.
fn years_words(delay: Delay, today: Date) -> Str {
  is_next_year = delay.from.year == today.year and delay.to.year == today.year + 1
  if is_next_year { " and into next year" } else { "" }
}
