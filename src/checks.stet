// What a write to a meeting has to pass. A check fails with the refusal that the clerk gets.
import error
import time
import ./archive { Archive, Meeting }
import ./council { Council }
import ./entries { Entry }
import ./names { Id }
import ./problems { Problem }

// Every write replays its meeting, and other writers wait for that.
const max_entries = 2_000

pub fn check_room(archive: Archive, id: Id, added: Int) {
  used = archive.entries.all().under(id).map(row => row.read(entry => entry.weight())).sum()
  if used + added > max_entries {
    fail error.conflict(
      "A meeting can't have more than 2,000 entries, and a vote counts once for each motion.",
      code: "too_many_entries",
    )
  }
}

pub fn check_rulebook(council: Council, id: Id) {
  error.check(council.rulebooks.has(id), "There's no such rulebook.", code: "unknown_rulebook")
}

// An entry with a mistyped month or year would otherwise sort to one end of the meeting, unnoticed.
pub fn check_time(
  meeting: Meeting,
  entry: Entry,
  take complaint: error.Sentence = "The time is more than two days from the meeting's date.",
) {
  error.check(meeting.is_near(entry), complaint, code: "far_from_meeting")
}

pub fn check_new_date(meeting: Meeting, entry: Entry) {
  check_time(meeting, entry, "That date would leave an entry more than two days from it.")

  // Such a time would be shown as another, and couldn't be sent in a correction.
  error.check(
    time.min_millis <= entry.at().ms() <= time.max_millis,
    "That date would move an entry outside the years 0 to 9999.",
    code: "far_from_meeting",
  )
}

// A meeting can already have problems, if a member's term was corrected, and those don't stop a
// clerk from going on, or from mending them one at a time.
pub fn first_new_problem(after: Archive, before: Archive, council: Council, id: Id) -> Problem? {
  roster = council.roster()
  problems = after.minutes(council, roster, id).problems
  if problems.is_empty() { return none }  // This is usual, and saves a second replay.

  known = Set.of(before.minutes(council, roster, id).problems)
  problems.first_where(problem => not known.has(problem))
}
