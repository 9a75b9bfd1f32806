// The stored data, and the rules that every change to it has to pass.
import server/http
import server/saved_state { Tx }
import server/store
import ./archive { Archive }
import ./council { Council, max_members, max_rulebooks }

pub const clerk_role = 1

// A head clerk can also add and remove clerks. This is the first one's role, and later ones' are
// higher.
pub const head_clerk_role = 2

// Closed sessions have an archive of their own, so that no public list or total has to remember to
// leave them out.
pub type State {
  pub council: Council = Council {},
  pub open: Archive = Archive {},
  closed: Archive = Archive {},
}

pub State is store.Tables

// The only way to the closed sessions. A Staff value comes only from a clerk's request.
pub fn State.closed_sessions(self, _clerk: http.Staff<Text>) -> edit Archive { @closed }

pub const database = saved_state.Database<State>.new()

pub State is saved_state.Stored {
  keeps_members = true  // The library's "members" are the clerks' accounts.

  fn rules(before: State, after: State, edit tx: Tx) {
    State { council, open, closed } = after  // A new field won't compile until it's listed here.

    is_public_unchanged =
      is_council_unchanged(before.council, council) and is_archive_unchanged(before.open, open)
    is_closed_unchanged = is_archive_unchanged(before.closed, closed)
    kept_clerks_only = tx.keeps_rule(
      "only a clerk changes the record",
      tx.role >= clerk_role or (is_public_unchanged and is_closed_unchanged),
    )
    proved require kept_clerks_only

    kept_closed_apart = tx.keeps_rule(
      "a change to a closed session changes nothing public",
      is_public_unchanged or is_closed_unchanged,
    )
    proved require kept_closed_apart

    rulebooks_stay = council.rulebooks.all_old_rows(before.council.rulebooks, _ => false)
    kept_rulebooks_stay = tx.keeps_rule("a rulebook is never edited or removed", rulebooks_stay)
    proved require kept_rulebooks_stay

    kept_references = tx.keeps_rule(
      "an entry has a meeting, and a meeting has a rulebook",
      keeps_references(council, before.open, open)
        and keeps_references(council, before.closed, closed),
    )
    proved require kept_references

    kept_entries_near = tx.keeps_rule(
      "no write puts an entry more than two days from its meeting's date",
      keeps_entries_near(before.open, open) and keeps_entries_near(before.closed, closed),
    )
    proved require kept_entries_near

    tx.guard_rule(
      "the number of rulebooks is limited",
      council.rulebooks.size() <= max_rulebooks,
      message: "The council can't have more than 1,000 rulebooks.",
    )

    tx.guard_rule(
      "the number of members is limited",
      council.members.size() <= max_members,
      message: "The council can't have more than 1,000 members, past and present.",
    )
  }
}

fn is_council_unchanged(before: Council, after: Council) -> Bool {
  Council { members, rulebooks } = after
  members.all_changes(before.members, (_, _, _) => false)
    and rulebooks.all_changes(before.rulebooks, (_, _, _) => false)
}

fn is_archive_unchanged(before: Archive, after: Archive) -> Bool {
  Archive { meetings, entries } = after
  meetings.all_changes(before.meetings, (_, _, _) => false)
    and entries.all_changes(before.entries, (_, _, _) => false)
}

fn keeps_references(council: Council, before: Archive, after: Archive) -> Bool {
  Archive { meetings, entries } = after
  entries.all_changes(before.entries, ((id, _), _, entry) => entry is none or meetings.has(id))
    and meetings.all_changes(before.meetings, (id, _, meeting) => match meeting {
      some(it) => council.rulebooks.has(it.rulebook)
      none => entries.count_under(id) == 0
    })
}

// Older data can have entries that are far from their meeting's date. Those may stay as they are,
// for as long as the date does.
fn keeps_entries_near(before: Archive, after: Archive) -> Bool {
  Archive { meetings, entries } = after
  entries.all_changes(before.entries, ((id, _), _, entry) => {
    entry is not some(it) or (meetings.get(id) is some(meeting) and meeting.is_near(it))
  })
    and meetings.all_changes(before.meetings, (id, was, now) => match (was, now) {
      (some(earlier), some(meeting)) if earlier.date != meeting.date =>
        after.entries_of(id).all(it => meeting.is_near(it.entry))
      else => true
    })
}
