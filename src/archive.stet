// Stored meetings and their entries.
import error
import time { Date }
import server/store
import ./council { Council, Roster }
import ./entries { Ballots, Entry, NumberedEntry }
import ./minutes { Minutes }
import ./names { Id, Label }
import ./problems { Problem }
import ./rulebook { Rulebook }

// Every write replays its meeting, and other writers wait for that.
const max_entries = 2_000

// An entry's time is in UTC and a meeting's date is local, and a meeting may run past midnight.
const max_days_from_date = 2

pub data Meeting { title: Label, date: Date, rulebook: Id, last_entry_number: Int = 0 }

pub data MeetingIndexes { date: store.Index<Date> }

pub MeetingIndexes is store.Indexes<Id, Meeting> {
  fn add_keys(edit self, _id: Id, meeting: Meeting) { @date.add(meeting.date) }
}

pub type Archive {
  pub meetings: store.Table<Id, Meeting, store.InMemory, MeetingIndexes> = store.Table(),
  pub entries: store.Table<(Id, Int), Entry> = store.Table(),  // by meeting and number
}

pub Archive is store.Tables

pub fn Archive.meeting(self, id: Id) -> Meeting { error.found(@meetings.get(id)) }

pub fn Archive.meetings_between(
  self,
  first: Date?,
  last: Date?,
) -> store.Iter<Id, Meeting, store.InMemory, store.ByIndex<Date>> {
  var walk = @meetings.all_by(it => it.date)
  if first is some(date) { walk = walk.from(date) }
  if last is some(date) { walk = walk.through(date) }
  walk
}

pub fn Archive.entries_of(self, id: Id) -> List<NumberedEntry> {
  claim every it in result { @entries.row((id, it.number)) == it.entry }
  claim every number: Int {
    if @entries.row((id, number)) is not none { result.any(it => it.number == number) }
  }

  var entries = List<NumberedEntry>()
  for ((_, number), entry) in take @entries.all().under(id).to_list() {
    entries.push(NumberedEntry { number, entry })
  }

  entries
}

pub fn Archive.has_vote_when(self, id: Id, test: fn(Moment) -> Bool) -> Bool {
  claim every number: Int {
    if @entries.row((id, number)) is some(:vote(ballots)) and test(ballots.at) { result }
  }

  for row in @entries.all().under(id) {
    if row.read(entry => entry is :vote(ballots) and test(ballots.at)) { return true }
  }

  false
}

pub fn Meeting.rules(self, council: Council) -> Rulebook {
  council.rulebooks.get(@rulebook) else panic("a meeting's rulebook is never removed")
}

pub fn Archive.minutes(self, council: Council, roster: Roster, id: Id) -> Minutes {
  // A meeting is judged by its own rulebook, and by no other.
  claim match @meetings.row(id) {
    some(meeting) => succeeds
      and council.rulebooks.row(meeting.rulebook) is some(rules)
      and identical(result, Minutes.of(roster, rules, @entries_of(id)))
    none => fails
  }

  Minutes.of(roster, @meeting(id).rules(council), @entries_of(id))
}

pub fn Archive.add_meeting(edit self, council: Council, id: Id, meeting: Meeting) {
  if @meetings.has(id) { fail error.conflict(code: "id_taken") }
  check_rulebook(council, meeting.rulebook)
  @meetings.insert(id, meeting)
}

// With `move_entries`, every entry moves by as many days as the date does.
pub fn Archive.correct_meeting(
  edit self,
  council: Council,
  id: Id,
  title: Label,
  date: Date,
  rulebook: Id,
  move_entries: Bool = false,
) {
  claim if succeeds { @has_no_new_problem(old self, council, id) }
  claim if succeeds { @meetings.row(id)?.date == date }
  claim if succeeds and (old @meetings).row(id) is some(was) {
    distance = date.start_of_day() - was.date.start_of_day()
    @has_moved(old self, id, if move_entries { distance } else { 0s })
  }

  meeting = @meeting(id)
  corrected = Meeting { ..meeting, title, date, rulebook }
  check_rulebook(council, rulebook)
  shift = if move_entries { date.start_of_day() - meeting.date.start_of_day() } else { 0s }
  if date != meeting.date {
    for it in @entries_of(id) { check_new_date(corrected, it.entry.moved_by(shift)) }
  }

  // The store's rule about entries' times needs this, and the step after the move.
  prove if date != meeting.date {
    every number: Int {
      @entries.row((id, number)) is not some(entry) or corrected.is_near(entry.moved_by(shift))
    }
  }

  spec before = self
  @revise(council, id, archive => {
    archive.meetings.put(id, corrected)
    if shift != 0s { archive.move_entries(id, shift) }
    prove archive.has_moved(before, id, shift)
  })
}

// Each of the meeting's entries has moved and kept its number, and no other entry has changed.
spec fn Archive.has_moved(self, before: Archive, id: Id, shift: Duration) -> Bool {
  every key: (Id, Int) {
    @entries.row(key)
      == if key.0 == id {
        before.entries.row(key).map(it => it.moved_by(shift))
      } else {
        before.entries.row(key)
      }
  }
}

fn Archive.move_entries(edit self, id: Id, shift: Duration) {
  claim @has_moved(old self, id, shift) and identical(@meetings, old @meetings)

  entries = @entries_of(id)
  for place, it in entries {
    invariant every key: (Id, Int) {
      @entries.row(key)
        == if key.0 == id and entries[..place].any(done => done.number == key.1) {
          (old @entries).row(key).map(entry => entry.moved_by(shift))
        } else {
          (old @entries).row(key)
        }
    }

    @entries.put((id, it.number), it.entry.moved_by(shift))
  }
}

// Its entries have to be struck first, so that one request can't wipe out a whole record.
pub fn Archive.remove_meeting(edit self, id: Id) {
  if not @meetings.has(id) { fail error.not_found() }
  if @entries.count_under(id) > 0 {
    fail error.conflict("Strike the meeting's entries first.", code: "has_entries")
  }

  @meetings.remove(id)
}

// Returns the entry's number.
pub fn Archive.add_entry(edit self, council: Council, id: Id, entry: Entry) -> Int {
  claim if succeeds { @has_no_new_problem(old self, council, id) }

  var meeting = @meeting(id)
  check_time(meeting, entry)
  @check_room(id, entry.weight())

  meeting.last_entry_number += 1
  @check_leading_motions(council, id, meeting.last_entry_number, entry)
  @revise(council, id, archive => {
    archive.meetings.put(id, meeting)
    archive.entries.insert((id, meeting.last_entry_number), entry)
  })

  meeting.last_entry_number
}

pub fn Archive.correct_entry(edit self, council: Council, id: Id, number: Int, entry: Entry) {
  claim if succeeds { @has_no_new_problem(old self, council, id) }

  replaced = error.found(@entries.get((id, number)))
  check_time(@meeting(id), entry)
  @check_room(id, entry.weight() - replaced.weight())
  @check_leading_motions(council, id, number, entry)
  @revise(council, id, archive => archive.entries.put((id, number), entry))
}

pub fn Archive.strike_entry(edit self, council: Council, id: Id, number: Int) {
  claim if succeeds { @has_no_new_problem(old self, council, id) }

  if not @entries.has((id, number)) { fail error.not_found() }
  @revise(council, id, archive => archive.entries.remove((id, number)))
}

spec fn Archive.has_no_new_problem(self, before: Archive, council: Council, id: Id) -> Bool {
  roster = council.roster()
  @minutes(council, roster, id) returns now and every problem in now.problems {
    before.minutes(council, roster, id) returns was and was.problems.has(problem)
  }
}

// Fails with the first Problem that the change adds to the meeting, and then the caller has to
// discard the change. A meeting can already have problems, if a member's term was corrected, and
// those don't stop a clerk from going on, or from mending them one at a time.
fn Archive.revise(edit self, council: Council, id: Id, change: fn(edit Archive)) {
  claim if succeeds { @has_no_new_problem(old self, council, id) }

  (before, roster) = (copy self, council.roster())
  change(edit self)
  problems = @minutes(council, roster, id).problems
  if problems.is_empty() { return }  // This is usual, and saves a second replay.

  known = Set.of(before.minutes(council, roster, id).problems)
  for problem in problems {
    if not known.has(problem) { fail problem }
  }
}

// A vote on several motions is refused as the first of its separate votes would be. A replay finds
// the vote's own problems before any that it causes in later entries, so this tries the list as far
// as each motion that could be the first to cause one. Trying every motion would take too long.
fn Archive.check_leading_motions(self, council: Council, id: Id, number: Int, entry: Entry) {
  :vote(ballots) = entry else return
  motions = ballots.motions else return

  // If it replaces an entry that later ones depend on, even its first motion is refused.
  var suspects = List<Int>()
  if @entries.get((id, number)) is some(replaced) and replaced is not :vote(_) { suspects.push(0) }

  pending = @motions_pending_after(id, number, ballots.at)
  if motions.find_where(motion => pending.has(motion)) is some(place) { suspects.push(place) }

  for place in suspects {
    shorter = Entry.vote(Ballots { ..ballots, motions: copy motions[..place + 1] })
    var trial = copy self

    // allow(lost-edit): this is a dry run.
    trial.revise(
      council,
      id,
      archive => archive.entries.put((id, number), shorter),
    ) catch Problem(problem) {
      // The vote's own problems are left to the whole list, which says who has stepped out.
      if problem.entry != number { fail problem }
      return
    }
  }
}

// The motions that have a recusal or a vote after the entry with this number and time.
fn Archive.motions_pending_after(self, id: Id, number: Int, at: Moment) -> Set<Id> {
  var pending = Set<Id>()
  for it in @entries_of(id) {
    if it.number == number or (it.entry.at(), it.number) < (at, number) { continue }
    match it.entry {
      :recusal(recusal) => pending.add(recusal.motion)
      :vote(ballots) => pending.extend(ballots.motion_ids())
      :arrival(_) | :departure(_) | :motion(_) => {}
    }
  }

  pending
}

fn Archive.check_room(self, id: Id, added: Int) {
  used = @entries.all().under(id).map(row => row.read(entry => entry.weight())).sum()
  if used + added > max_entries {
    fail error.conflict(
      "A meeting can't have more than 2,000 entries, and a vote counts once for each motion.",
      code: "too_many_entries",
    )
  }
}

fn check_rulebook(council: Council, id: Id) {
  error.check(council.rulebooks.has(id), "There's no such rulebook.", code: "unknown_rulebook")
}

pub fn Meeting.is_near(self, entry: Entry) -> Bool {
  claim if time.min_millis <= entry.at().ms() <= time.max_millis {
    result == (-48h <= entry.at() - @date.start_of_day() < 72h)
  }

  time.days_between(@date, time.date(entry.at())).abs() <= max_days_from_date
}

// An entry with a mistyped month or year would otherwise sort to one end of the meeting, unnoticed.
fn check_time(meeting: Meeting, entry: Entry) {
  error.check(
    meeting.is_near(entry),
    "The time is more than two days from the meeting's date.",
    code: "far_from_meeting",
  )
}

fn check_new_date(meeting: Meeting, entry: Entry) {
  error.check(
    meeting.is_near(entry),
    "That date would leave an entry more than two days from it.",
    code: "far_from_meeting",
  )

  // Such a time would be shown as another, and couldn't be sent in a correction.
  error.check(
    time.min_millis <= entry.at().ms() <= time.max_millis,
    "That date would move an entry outside the years 0 to 9999.",
    code: "far_from_meeting",
  )
}
