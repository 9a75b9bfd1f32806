// Stored meetings and their entries. revisions.stet changes them.
import error
import time { Date }
import server/store
import ./council { Council, Roster }
import ./entries { Entry, NumberedEntry }
import ./minutes { Minutes }
import ./names { Id, Label }
import ./rulebook { Rulebook }

// An entry's time is in UTC and a meeting's date is local, and a meeting may run past midnight.
const max_days_from_date = 2

pub data Meeting { title: Label, date: Date, rulebook: Id, last_entry_number: Int = 0 }

pub data MeetingIndexes { date: store.Index<Date> }

pub MeetingIndexes is store.Indexes<Id, Meeting> {
  fn add_keys(edit self, _id: Id, meeting: Meeting) { @date.add(meeting.date) }
}

pub type Archive {
  pub meetings: store.Table<Id, Meeting, store.InMemory, MeetingIndexes> = store.Table(),
  pub entries: store.Table<(Id, Int), Entry> = store.Table(),  // by meeting and number
}

pub Archive is store.Tables

pub fn Archive.meeting(self, id: Id) -> Meeting { error.found(@meetings.get(id)) }

pub fn Archive.meetings_between(
  self,
  first: Date?,
  last: Date?,
) -> store.Iter<Id, Meeting, store.InMemory, store.ByIndex<Date>> {
  var walk = @meetings.all_by(it => it.date)
  if first is some(date) { walk = walk.from(date) }
  if last is some(date) { walk = walk.through(date) }
  walk
}

pub fn Archive.entries_of(self, id: Id) -> List<NumberedEntry> {
  claim every it in result { @entries.row((id, it.number)) == it.entry }
  claim every number: Int {
    if @entries.row((id, number)) is not none { result.any(it => it.number == number) }
  }

  var entries = List<NumberedEntry>()
  for ((_, number), entry) in take @entries.all().under(id).to_list() {
    entries.push(NumberedEntry { number, entry })
  }

  entries
}

pub fn Archive.has_vote_when(self, id: Id, test: fn(Moment) -> Bool) -> Bool {
  claim every number: Int {
    if @entries.row((id, number)) is some(:vote(ballots)) and test(ballots.at) { result }
  }

  for row in @entries.all().under(id) {
    if row.read(entry => entry is :vote(ballots) and test(ballots.at)) { return true }
  }

  false
}

pub fn Meeting.rules(self, council: Council) -> Rulebook {
  council.rulebooks.get(@rulebook) else panic("a meeting's rulebook is never removed")
}

pub fn Archive.minutes(self, council: Council, roster: Roster, id: Id) -> Minutes {
  // A meeting is judged by its own rulebook, and by no other.
  claim match @meetings.row(id) {
    some(meeting) => succeeds
      and council.rulebooks.row(meeting.rulebook) is some(rules)
      and identical(result, Minutes.of(roster, rules, @entries_of(id)))
    none => fails
  }

  Minutes.of(roster, @meeting(id).rules(council), @entries_of(id))
}

pub fn Meeting.is_near(self, entry: Entry) -> Bool {
  claim if time.min_millis <= entry.at().ms() <= time.max_millis {
    result == (-48h <= entry.at() - @date.start_of_day() < 72h)
  }

  time.days_between(@date, time.date(entry.at())).abs() <= max_days_from_date
}
