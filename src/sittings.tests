// Puts meetings straight into an archive, for the tests that run no server.
import ./archive { Archive, Meeting }
import ./council { Council, Member }
import ./entries { Entry }
import ./model { Cover, Sitting }
import ./names { Id }
import ./samples

// A meeting of the sample council, dated that many days after January 5.
pub fn sitting(id: Id, entries: [Entry], day: Int = 0) -> Sitting {
  Sitting {
    cover: Cover { id, title: id, date: samples.day(day), rulebook: "usual" },
    offices: Map.of_pairs(samples.roster().map((who, member) => (copy who, copy member.terms))),
    rules: samples.rules(),
    entries: Map.of(samples.numbered(entries), it => (it.number, it.entry)),
  }
}

// Nothing is checked, so the entries can have any problem, and be far from their meeting's date, as
// an earlier version may have left them.
pub fn store(sittings: [Sitting]) -> (Council, Archive) {
  var council = Council {}, archive = Archive {}
  for Sitting { cover, offices, rules, entries } in sittings {
    for id, terms in offices { council.members.put(id, Member { name: "A member", terms }) }

    Cover { id, title, date, rulebook } = cover
    council.rulebooks.put(rulebook, rules)
    last_entry_number = entries.keys().max() else 0
    archive.meetings.insert(id, Meeting { title, date, rulebook, last_entry_number })
    for number, entry in entries { archive.entries.insert((id, number), entry) }
  }

  (council, archive)
}
