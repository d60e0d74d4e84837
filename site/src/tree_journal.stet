// All that has been done to one tree.
import locale
import time { Date }
import widgets/dialog
import ../../src/journal { ListedEntry, TreeJournal }
import ../../src/recording
import ./job_marks { JobMark }
import ./wording

pub view Journal(tree_id: Str, history: TreeJournal, today: Date) {
  <section>
    <h2>"Journal"</h2>
    if history.entries.is_empty() { <p class="empty">"No work has been recorded yet."</p> }
    <ul class="list journal">
      for entry in history.entries {
        <li tabindex="-1" class.crossed-out={entry.crossed_out_by is not none}>
          <EntryText entry={entry} today={today}/>
          if history.may_cross_out.has(entry.number) {
            <CrossOutButton tree_id={tree_id} entry={entry}/>
          }
        </li>
      }
    </ul>
  </section>
}

view EntryText(entry: ListedEntry, today: Date) {
  <JobMark symbol={entry.symbol}/>
  <div>
    <div class="row"><strong>{entry.job}</strong><Badges entry={entry}/></div>
    <small>"{locale.date(entry.day)} · {entry.author}{rest_words(entry, today)}"</small>
    <RecordedOn entry={entry}/>
    if not entry.note.is_blank() { <p class="written">{entry.note}</p> }
  </div>
}

pub view RecordedOn(entry: ListedEntry) {
  if entry.recorded_on > entry.day {
    <small class="recorded-on">"Recorded on {locale.date(entry.recorded_on)}"</small>
  }
}

pub view Badges(entry: ListedEntry) {
  if entry.crossed_out_by is some(name) {
    <span class="badge">"Crossed out by {name}"</span>
  } else {
    match entry.standing {
      :ordinary => {}
      :waiting => <span class="badge warning">"In a rest, not yet approved"</span>
      :approved => <span class="badge success">"In a rest, approved"</span>
      :not_approved => <span class="badge danger">"In a rest, not approved"</span>
    }
  }
  if entry.is_marked { <span class="badge warning">"Recorded during a rest"</span> }
}

// What an entry says never changes, so its number is enough to say which was meant.
view CrossOutButton(tree_id: Str, entry: ListedEntry) {
  live title = "{entry.job} on {locale.date(entry.day)}"

  <button
    class="ghost small"
    aria-label="Cross out {@title}"
    on.click={
      detail = "Do this only if the entry is a mistake. It stays in the journal, but its rest no longer counts."
      if await dialog.confirm(
        "Cross out {@title}?",
        detail: detail,
        accept: "Cross it out",
        is_destructive: true,
      ) {
        await Server.recording.cross_out(tree_id, entry.number)
      }
    }
  >
    "Cross out"
  </button>
}

fn rest_words(entry: ListedEntry, today: Date) -> Text {
  if entry.rest_end == entry.day or entry.crossed_out_by is not none { return "" }
  if entry.rest_end > today {
    return " · resting until {wording.day(entry.rest_end, today)}"
  }

  " · rested {wording.days(time.days_between(entry.day, entry.rest_end))}"
}
