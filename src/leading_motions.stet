// A vote on several motions is refused as the first of its separate votes would be.
//
// Replaying the whole list doesn't always give that refusal, since a replay finds all of the vote's
// own problems before any that it causes in later entries. If "park" has a later vote and there's
// no "zoo", a vote on "park" and "zoo" would be refused over "zoo". So the leading motions are
// tried first, without the rest of the list.
import ./archive { Archive }
import ./checks { first_new_problem }
import ./council { Council }
import ./entries { Ballots, Entry }
import ./names { Id }

// Fails with the Problem that the leading motions cause in another entry. Every other refusal is
// left to the replay of the whole list.
pub fn check(archive: Archive, council: Council, id: Id, number: Int, entry: Entry) {
  :vote(ballots) = entry else return
  motions = ballots.motions else return
  for length in lengths_to_try(archive, id, number, ballots.at, motions) {
    leading = Entry.vote(Ballots { ..ballots, motions: copy motions[..length] })
    trial = with_entry(archive, id, number, leading)
    problem = first_new_problem(trial, archive, council, id) else continue

    // Only the whole list can name the vote's own problem, since it decides who has stepped out.
    if problem.entry == number { return }
    fail problem
  }
}

// Each try is a replay, so trying every length would take too long. There are only two places at
// which the list can begin to break a later entry.
fn lengths_to_try(archive: Archive, id: Id, number: Int, at: Moment, motions: [Id]) -> List<Int> {
  var lengths = List<Int>()

  // At its first motion, if it replaces an entry that later ones may depend on.
  if archive.entries.get((id, number)) is some(replaced) and replaced is not :vote(_) {
    lengths.push(1)
  }

  // At the first motion that a later entry needs to be still awaiting its vote.
  needed = motions_needed_after(archive, id, number, at)
  if motions.find_where(motion => needed.has(motion)) is some(place) { lengths.push(place + 1) }

  lengths
}

// The motions that have a recusal or a vote after the entry with this number and time.
fn motions_needed_after(archive: Archive, id: Id, number: Int, at: Moment) -> Set<Id> {
  var needed = Set<Id>()
  for it in archive.entries_of(id) {
    if it.number == number or (it.entry.at(), it.number) < (at, number) { continue }
    match it.entry {
      :recusal(recusal) => needed.add(recusal.motion)
      :vote(ballots) => needed.extend(ballots.motion_ids())
      :arrival(_) | :departure(_) | :motion(_) => {}
    }
  }

  needed
}

fn with_entry(archive: Archive, id: Id, number: Int, take entry: Entry) -> Archive {
  var changed = copy archive
  changed.entries.put((id, number), entry)
  changed
}
