// What the server saves. Rows are held in memory, and each change is synced to a log on disk before
// the reply is sent.
part rules

import time { Date }
import unicode
import zone { LocalTime }
import server/members
import server/private_rows { Private }
import server/saved_state
import server/store
import ../share/first_night { FirstNight }
import ../share/night { Span }
import ../share/severity { Severity }
import ./clock
import ./marks
import ./roles { Role }
import ./summary { Summary }

// A form shows the message that follows each `where`.
pub type UserName = Text
  where not it.is_blank() and it.char_count() <= 100, "Enter a name of up to 100 characters."

pub type PlaceName = Text
  where not it.is_blank() and it.char_count() <= 60, "Enter a name of up to 60 characters."

pub type NoteText = Text where it.char_count() <= 2_000, "Keep the note to 2,000 characters."

pub type ReportTitle = Text
  where not it.is_blank() and it.char_count() <= 80, "Enter a title of up to 80 characters."

// `zone` is the name of a time zone, such as Europe/London.
pub data Street { name: PlaceName, venue: PlaceName, zone: Text }

// Each night's quiet hours, starting with Monday's.
pub data QuietWeek { nights: List<Span?> } where nights.size == 7

pub data Household { name: PlaceName }
pub data HouseholdIndexes { name: store.Index<Text> }

pub HouseholdIndexes is store.Indexes<Text, Household> {
  fn add_keys(edit self, _id: Text, household: Household) {
    @name.add_unique(unicode.name_key(household.name))
  }
}

// Where someone lives, and since when.
pub data Home { household_id: Text, first_night: FirstNight }

pub Home is store.Row {
  version = 2

  fn upgrade(take household_id: Text) -> Home {
    Home { household_id, first_night: :from_the_start }
  }
}

pub data HomeIndexes { household: store.Index<Text> }

pub HomeIndexes is store.Indexes<Text, Home> {
  fn add_keys(edit self, _user_id: Text, home: Home) { @household.add(home.household_id) }
}

// Whether an entry was logged at the time. Those from before that was recorded are `unmarked`.
pub type Mark = unmarked | prompt | late

// One person's record of one disturbance. It has a single night and a span within that, so it can't
// be split between two.
pub data Entry {
  household_id: Text,
  author_id: Text,
  night: Date,
  span: Span,
  severity: Severity,
  mark: Mark = :unmarked,
  first_saved: LocalTime? = none,  // as the street's clock showed it
}

// Whether an entry is for this household, on a night since the resident moved in.
pub fn Home.covers(self, entry: Entry) -> Bool {
  // The rules and the mutations both call this, so only this claim would notice a mistake in it.
  claim result == (entry.household_id == @household_id and @first_night.has_come_by(entry.night))

  @household_id == entry.household_id and @first_night.has_come_by(entry.night)
}

pub data EntryIndexes {
  night: store.Index<Date>,
  household: store.Index<Text>,
  author_night: store.Index<(Text, Date)>,
  author_night_household: store.Index<(Text, Date, Text)>,
}

pub EntryIndexes is store.Indexes<Text, Entry> {
  fn add_keys(edit self, _id: Text, entry: Entry) {
    @night.add(entry.night)
    @household.add(entry.household_id)
    @author_night.add((entry.author_id, entry.night))
    @author_night_household.add((entry.author_id, entry.night, entry.household_id))
  }
}

pub data Note { text: NoteText }

// A disturbance that someone is timing, or has timed and not yet logged.
pub data Timer { started: Moment, stopped: Moment? = none }

// A summary, whole, as it was shown on the day that it was kept.
pub data Report { title: ReportTitle, kept_on: Date, summary: Summary }

pub type State {
  pub street: Street? = none,
  pub quiet_hours: store.Table<Date, QuietWeek> = store.Table(),  // by their first night

  // By user id. Show these to others, and not email addresses.
  pub names: store.Table<Text, UserName> = store.Table(),
  pub households: store.Table<Text, Household, store.InMemory, HouseholdIndexes> = store.Table(),

  pub homes: store.Table<Text, Home, store.InMemory, HomeIndexes> = store.Table(),  // by user id

  // The ids of those who have had a household, and have none now.
  pub moved_out: store.Table<Text, ()> = store.Table(),

  pub entries: store.Table<Text, Entry, store.InMemory, EntryIndexes> = store.Table(),

  // By entry id. A note's owner is its household, and only access.note can give its text.
  pub notes: store.Table<Text, Private<Note>> = store.Table(),
  pub timers: store.Table<Text, Timer> = store.Table(),  // by user id

  // By number. Withdrawals are apart, so that no change ever has to write to a report.
  pub reports: store.Table<Int, Report> = store.Table(),
  pub withdrawn_reports: store.Table<Int, ()> = store.Table(),
}

pub State is store.Tables

pub const database = saved_state.Database<State>.new()

// Users sign in with an email address that they've shown is theirs. Their session is in a cookie.
pub const store_options: saved_state.Options = saved_state.Options {
  members: members.Options {
    token_transport: :cookie,
    names: :confirmed_emails,
    // So that a coordinator who moves away can be replaced by another.
    top_role: Role.coordinator.rank(),
  },
}

pub fn State.has_residents(self, household_id: Str) -> Bool {
  @homes.count_by(it => it.household, household_id) > 0
}

pub fn State.has_entries(self, household_id: Str) -> Bool {
  claim result == any id: Text { @entries.row(id)?.household_id == household_id }

  @entries.count_by(it => it.household, household_id) > 0
}

// Whether someone lives in an entry's household, and had moved in by its night.
fn State.is_home_to(self, user_id: Str, entry: Entry) -> Bool {
  // The rules and the mutations both call this, so only this claim would notice a mistake in it.
  claim result == (@homes.row(user_id) is some(home) and home.covers(entry))

  @homes.get(user_id)?.covers(entry) == true
}

// Whether its author has moved out of an entry's household, or their first night there is later.
pub fn State.is_left_behind(self, entry: Entry) -> Bool { not @is_home_to(entry.author_id, entry) }

// Returns the ids of someone's entries that would change household if this were their home.
pub fn State.entries_to_move(self, user_id: Str, home: Home) -> List<Text> {
  claim every id: Text {
    result.has(id)
      == (@entries.row(id) is some(entry)
        and entry.author_id == user_id
        and entry.household_id != home.household_id
        and home.first_night.has_come_by(entry.night))
  }

  @entries.all_by(it => it.author_night).under(user_id).keys().filter(id => {
    @entries.get(id) is some(entry)
      and entry.household_id != home.household_id
      and home.first_night.has_come_by(entry.night)
  })
}

// Whether this is the earliest night for which anybody has an entry.
pub spec fn State.begins_on(self, date: Date) -> Bool {
  (any id: Text { @entries.row(id)?.night == date }) and every id: Text {
    if @entries.row(id) is some(saved) { date <= saved.night }
  }
}

// Whether these are all of a night's saved entries, and no others.
pub spec fn State.has_on_night(self, date: Date, found: [Entry]) -> Bool {
  none_missing = every id: Text {
    if @entries.row(id) is some(saved) and saved.night == date { found.has(saved) }
  }

  none_missing and every entry in found {
    entry.night == date and any id: Text { @entries.row(id) == entry }
  }
}
