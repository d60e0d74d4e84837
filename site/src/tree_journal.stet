// All that has been done to one tree.
import locale
import time { Date }
import ../../src/journal { ListedEntry }
import ./job_marks { JobMark }
import ./wording

pub view TreeJournal(entries: List<ListedEntry>, today: Date) {
  <section class="wide">
    <h2>"Journal"</h2>
    if entries.is_empty() { <p class="empty">"No work has been recorded yet."</p> }
    <ul class="list journal">
      for entry in entries { <EntryRow entry={entry} today={today}/> }
    </ul>
  </section>
}

view EntryRow(entry: ListedEntry, today: Date) {
  <li tabindex="-1">
    <JobMark symbol={entry.symbol}/>
    <div>
      <strong>{entry.job}</strong>
      <small>"{locale.date(entry.day)} · {entry.author}{rest_words(entry, today)}"</small>
      if not entry.note.is_blank() { <p class="written">{entry.note}</p> }
    </div>
  </li>
}

fn rest_words(entry: ListedEntry, today: Date) -> Text {
  if entry.ready_on == entry.day { return "" }
  if entry.ready_on > today {
    return " · resting until {wording.day(entry.ready_on, today)}"
  }

  " · rested {wording.days(time.days_between(entry.day, entry.ready_on))}"
}
