// The writes to an archive. If one fails, the caller has to discard the change.
import error
import json { Json }
import time { Date }
import ./archive { Archive, Meeting }
import ./checks { check_new_date, check_room, check_rulebook, check_time }
import ./council { Council }
import ./entries { Ballots, Entry }
import ./names { Id, Label }
import ./problems { Problem }

pub fn add_meeting(edit archive: Archive, council: Council, id: Id, meeting: Meeting) {
  if archive.meetings.has(id) { fail error.conflict(code: "id_taken") }
  check_rulebook(council, meeting.rulebook)
  archive.meetings.insert(id, meeting)
}

// With `move_entries`, every entry moves by as many days as the date does.
pub data MeetingDetails is Json {
  title: Label,
  date: Date,
  rulebook: Id,
  move_entries: Bool = false,
}

pub fn correct_meeting(edit archive: Archive, council: Council, id: Id, details: MeetingDetails) {
  claim if succeeds { has_no_new_problem(archive, old archive, council, id) }
  claim if succeeds { archive.meetings.row(id)?.date == details.date }
  claim if succeeds and (old archive.meetings).row(id) is some(was) {
    distance = details.date.start_of_day() - was.date.start_of_day()
    has_moved(archive, old archive, id, if details.move_entries { distance } else { 0s })
  }

  MeetingDetails { title, date, rulebook, move_entries } = details
  meeting = archive.meeting(id)
  corrected = Meeting { ..meeting, title, date, rulebook }
  check_rulebook(council, rulebook)
  shift = if move_entries { date.start_of_day() - meeting.date.start_of_day() } else { 0s }
  if date != meeting.date {
    for it in archive.entries_of(id) { check_new_date(corrected, it.entry.moved_by(shift)) }
  }

  // The store's rule about entries' times needs this, and the step after the move.
  prove if date != meeting.date {
    every number: Int {
      archive.entries.row((id, number)) is not some(entry)
        or corrected.is_near(entry.moved_by(shift))
    }
  }

  spec before = archive
  revise(edit archive, council, id, draft => {
    draft.meetings.put(id, corrected)
    if shift != 0s { shift_entries(edit draft, id, shift) }
    prove has_moved(draft, before, id, shift)
  })
}

// Each of the meeting's entries has moved and kept its number, and no other entry has changed.
spec fn has_moved(archive: Archive, before: Archive, id: Id, shift: Duration) -> Bool {
  every key: (Id, Int) {
    archive.entries.row(key)
      == if key.0 == id {
        before.entries.row(key).map(it => it.moved_by(shift))
      } else {
        before.entries.row(key)
      }
  }
}

fn shift_entries(edit archive: Archive, id: Id, shift: Duration) {
  claim has_moved(archive, old archive, id, shift)
    and identical(archive.meetings, old archive.meetings)

  entries = archive.entries_of(id)
  for place, it in entries {
    invariant every key: (Id, Int) {
      archive.entries.row(key)
        == if key.0 == id and entries[..place].any(done => done.number == key.1) {
          (old archive.entries).row(key).map(entry => entry.moved_by(shift))
        } else {
          (old archive.entries).row(key)
        }
    }

    archive.entries.put((id, it.number), it.entry.moved_by(shift))
  }
}

// Its entries have to be struck first, so that one request can't wipe out a whole record.
pub fn remove_meeting(edit archive: Archive, id: Id) {
  if not archive.meetings.has(id) { fail error.not_found() }
  if archive.entries.count_under(id) > 0 {
    fail error.conflict("Strike the meeting's entries first.", code: "has_entries")
  }

  archive.meetings.remove(id)
}

// Returns the entry's number.
pub fn add_entry(edit archive: Archive, council: Council, id: Id, entry: Entry) -> Int {
  claim if succeeds { has_no_new_problem(archive, old archive, council, id) }

  var meeting = archive.meeting(id)
  check_time(meeting, entry)
  check_room(archive, id, entry.weight())

  meeting.last_entry_number += 1
  check_leading_motions(archive, council, id, meeting.last_entry_number, entry)
  revise(edit archive, council, id, draft => {
    draft.meetings.put(id, meeting)
    draft.entries.insert((id, meeting.last_entry_number), entry)
  })

  meeting.last_entry_number
}

pub fn correct_entry(edit archive: Archive, council: Council, id: Id, number: Int, entry: Entry) {
  claim if succeeds { has_no_new_problem(archive, old archive, council, id) }

  replaced = error.found(archive.entries.get((id, number)))
  check_time(archive.meeting(id), entry)
  check_room(archive, id, entry.weight() - replaced.weight())
  check_leading_motions(archive, council, id, number, entry)
  revise(edit archive, council, id, draft => draft.entries.put((id, number), entry))
}

pub fn strike_entry(edit archive: Archive, council: Council, id: Id, number: Int) {
  claim if succeeds { has_no_new_problem(archive, old archive, council, id) }

  if not archive.entries.has((id, number)) { fail error.not_found() }
  revise(edit archive, council, id, draft => draft.entries.remove((id, number)))
}

spec fn has_no_new_problem(archive: Archive, before: Archive, council: Council, id: Id) -> Bool {
  roster = council.roster()
  archive.minutes(council, roster, id) returns now and every problem in now.problems {
    before.minutes(council, roster, id) returns was and was.problems.has(problem)
  }
}

// Fails with the first Problem that the change adds to the meeting. A meeting can already have
// problems, if a member's term was corrected, and those don't stop a clerk from going on, or from
// mending them one at a time.
fn revise(edit archive: Archive, council: Council, id: Id, change: fn(edit Archive)) {
  claim if succeeds { has_no_new_problem(archive, old archive, council, id) }

  (before, roster) = (copy archive, council.roster())
  change(edit archive)
  problems = archive.minutes(council, roster, id).problems
  if problems.is_empty() { return }  // This is usual, and saves a second replay.

  known = Set.of(before.minutes(council, roster, id).problems)
  for problem in problems {
    if not known.has(problem) { fail problem }
  }
}

// A vote on several motions is refused as the first of its separate votes would be. A replay finds
// the vote's own problems before any that it causes in later entries, so this tries the list as far
// as each motion that could be the first to cause one. Trying every motion would take too long.
fn check_leading_motions(archive: Archive, council: Council, id: Id, number: Int, entry: Entry) {
  :vote(ballots) = entry else return
  motions = ballots.motions else return

  // If it replaces an entry that later ones depend on, even its first motion is refused.
  var suspects = List<Int>()
  if archive.entries.get((id, number)) is some(replaced) and replaced is not :vote(_) {
    suspects.push(0)
  }

  pending = motions_pending_after(archive, id, number, ballots.at)
  if motions.find_where(motion => pending.has(motion)) is some(place) { suspects.push(place) }

  for place in suspects {
    shorter = Entry.vote(Ballots { ..ballots, motions: copy motions[..place + 1] })
    var trial = copy archive

    // allow(lost-edit): this is a dry run.
    revise(
      edit trial,
      council,
      id,
      draft => draft.entries.put((id, number), shorter),
    ) catch Problem(problem) {
      // The vote's own problems are left to the whole list, which says who has stepped out.
      if problem.entry != number { fail problem }
      return
    }
  }
}

// The motions that have a recusal or a vote after the entry with this number and time.
fn motions_pending_after(archive: Archive, id: Id, number: Int, at: Moment) -> Set<Id> {
  var pending = Set<Id>()
  for it in archive.entries_of(id) {
    if it.number == number or (it.entry.at(), it.number) < (at, number) { continue }
    match it.entry {
      :recusal(recusal) => pending.add(recusal.motion)
      :vote(ballots) => pending.extend(ballots.motion_ids())
      :arrival(_) | :departure(_) | :motion(_) => {}
    }
  }

  pending
}
