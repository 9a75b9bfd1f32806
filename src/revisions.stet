// The writes to an archive. If one fails, the caller has to discard the change.
import error
import json { Json }
import time { Date }
import ./archive { Archive, Meeting }
import ./checks { check_new_date, check_room, check_rulebook, check_time }
import ./council { Council }
import ./entries { Entry }
import ./leading_motions
import ./names { Id, Label }

pub fn add_meeting(edit archive: Archive, council: Council, id: Id, meeting: Meeting) {
  if archive.meetings.has(id) { fail error.conflict(code: "id_taken") }
  check_rulebook(council, meeting.rulebook)
  archive.meetings.insert(id, meeting)
}

// With `move_entries`, every entry moves by as many days as the date does.
pub data MeetingDetails is Json {
  title: Label,
  date: Date,
  rulebook: Id,
  move_entries: Bool = false,
}

pub fn correct_meeting(edit archive: Archive, council: Council, id: Id, details: MeetingDetails) {
  claim if succeeds { has_no_new_problem(archive, old archive, council, id) }
  claim if succeeds { archive.meetings.row(id)?.date == details.date }
  claim if succeeds and (old archive.meetings).row(id) is some(was) {
    distance = details.date.start_of_day() - was.date.start_of_day()
    has_moved(archive, old archive, id, if details.move_entries { distance } else { 0s })
  }

  MeetingDetails { title, date, rulebook, move_entries } = details
  meeting = archive.meeting(id)
  corrected = Meeting { ..meeting, title, date, rulebook }
  check_rulebook(council, rulebook)
  shift = if move_entries { date.start_of_day() - meeting.date.start_of_day() } else { 0s }
  if date != meeting.date {
    for it in archive.entries_of(id) { check_new_date(corrected, it.entry.moved_by(shift)) }
  }

  // The store's rule about entries' times needs this, and the step after the move.
  prove if date != meeting.date {
    every number: Int {
      archive.entries.row((id, number)) is not some(entry)
        or corrected.is_near(entry.moved_by(shift))
    }
  }

  spec before = archive
  revise(edit archive, council, id, draft => {
    draft.meetings.put(id, corrected)
    if shift != 0s { shift_entries(edit draft, id, shift) }
    prove has_moved(draft, before, id, shift)
  })
}

// Each of the meeting's entries has moved and kept its number, and no other entry has changed.
spec fn has_moved(archive: Archive, before: Archive, id: Id, shift: Duration) -> Bool {
  every key: (Id, Int) {
    archive.entries.row(key)
      == if key.0 == id {
        before.entries.row(key).map(it => it.moved_by(shift))
      } else {
        before.entries.row(key)
      }
  }
}

fn shift_entries(edit archive: Archive, id: Id, shift: Duration) {
  claim has_moved(archive, old archive, id, shift)
    and identical(archive.meetings, old archive.meetings)

  entries = archive.entries_of(id)
  for place, it in entries {
    invariant every key: (Id, Int) {
      archive.entries.row(key)
        == if key.0 == id and entries[..place].any(done => done.number == key.1) {
          (old archive.entries).row(key).map(entry => entry.moved_by(shift))
        } else {
          (old archive.entries).row(key)
        }
    }

    archive.entries.put((id, it.number), it.entry.moved_by(shift))
  }
}

// Its entries have to be struck first, so that one request can't wipe out a whole record.
pub fn remove_meeting(edit archive: Archive, id: Id) {
  if not archive.meetings.has(id) { fail error.not_found() }
  if archive.entries.count_under(id) > 0 {
    fail error.conflict("Strike the meeting's entries first.", code: "has_entries")
  }

  archive.meetings.remove(id)
}

// Returns the entry's number.
pub fn add_entry(edit archive: Archive, council: Council, id: Id, entry: Entry) -> Int {
  claim if succeeds { has_no_new_problem(archive, old archive, council, id) }

  var meeting = archive.meeting(id)
  check_time(meeting, entry)
  check_room(archive, id, entry.weight())

  meeting.last_entry_number += 1
  leading_motions.check(archive, council, id, meeting.last_entry_number, entry)
  revise(edit archive, council, id, draft => {
    draft.meetings.put(id, meeting)
    draft.entries.insert((id, meeting.last_entry_number), entry)
  })

  meeting.last_entry_number
}

pub fn correct_entry(edit archive: Archive, council: Council, id: Id, number: Int, entry: Entry) {
  claim if succeeds { has_no_new_problem(archive, old archive, council, id) }

  replaced = error.found(archive.entries.get((id, number)))
  check_time(archive.meeting(id), entry)
  check_room(archive, id, entry.weight() - replaced.weight())
  leading_motions.check(archive, council, id, number, entry)
  revise(edit archive, council, id, draft => draft.entries.put((id, number), entry))
}

pub fn strike_entry(edit archive: Archive, council: Council, id: Id, number: Int) {
  claim if succeeds { has_no_new_problem(archive, old archive, council, id) }

  if not archive.entries.has((id, number)) { fail error.not_found() }
  revise(edit archive, council, id, draft => draft.entries.remove((id, number)))
}

spec fn has_no_new_problem(archive: Archive, before: Archive, council: Council, id: Id) -> Bool {
  roster = council.roster()
  archive.minutes(council, roster, id) returns now and every problem in now.problems {
    before.minutes(council, roster, id) returns was and was.problems.has(problem)
  }
}

// Fails with the first Problem that the change adds to the meeting.
fn revise(edit archive: Archive, council: Council, id: Id, change: fn(edit Archive)) {
  claim if succeeds { has_no_new_problem(archive, old archive, council, id) }

  before = copy archive
  change(edit archive)
  if checks.first_new_problem(archive, before, council, id) is some(problem) { fail problem }
}
