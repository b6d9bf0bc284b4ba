// Diary entries, with their notes.
import calls
import locale
import widgets/dialog
import ../../share/severity { Severity }
import ../../src/diary { Entry }
import ./words

pub view EntryList(entries: List<Entry>) {
  <ul class="list entries">
    for entry in entries { <EntryRow entry={entry}/> }
  </ul>
}

view EntryRow(entry: Entry) {
  live decision = calls.deciding_on(entry)
  live title = "{words.short_night(entry.details.night)}, {words.times(entry.span)}"

  <li tabindex="-1">
    <div>
      <p class="row">
        <strong>{words.times(entry.span)}</strong>
        <SeverityBadge level={entry.details.severity}/>
        if entry.is_late { <span class="badge late">"Late"</span> }
      </p>
      <small>"{words.length(entry.span.length())} · {entry.author}, {entry.household}"</small>
      if entry.first_saved is some(saved) {
        <small class="first-saved">
          "First saved {locale.date(saved.date)}, {locale.time(saved.time)}"
        </small>
      }
      if not entry.details.note.is_empty() { <blockquote>{entry.details.note}</blockquote> }
    </div>
    if entry.may_edit {
      <a class="button ghost small edit" href="/diary/{entry.id}" aria-label="Edit {@title}">
        "Edit"
      </a>
    }
    if entry.may_delete {
      <button
        class="ghost small delete"
        aria-label="Delete {@title}"
        on.click={
          detail = "{@title} will no longer count for {entry.household}."
          if await dialog.confirm(
            "Delete this entry?",
            detail: detail,
            accept: "Delete entry",
            is_destructive: true,
          ) {
            await Server.diary.delete(@decision.seen)
          }
        }
      >
        "Delete"
      </button>
    }
  </li>
}

pub view SeverityBadge(level: Severity) {
  <span class="badge" class.warning={level is :disruptive} class.danger={level is :unbearable}>
    {level.label}
  </span>
}
