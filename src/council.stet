// Who sits on the council and when, and the rules that it has adopted.
import json { Json }
import server/store
import ./names { Id, Label }
import ./rulebook { Rulebook }

pub const max_members = 1_000
pub const max_rulebooks = 1_000

// A time in office, from `starts` up to but not including `ends`.
pub data Term { starts: Moment, ends: Moment? }
  where ends is not some(end) or starts < end, "a term must end after it starts"

pub Term is Json

pub type Terms = List<Term> where it.size <= 50, "may have at most 50 terms"

pub data Member { name: Label, terms: Terms }

pub fn Member.is_in_office(self, at: Moment) -> Bool {
  claim result == any term in @terms {
    not (at < term.starts or (term.ends is some(end) and end <= at))
  }

  @serves_between(at, at)
}

// Whether they're in office at some time from `first` to `last`, inclusive.
pub fn Member.serves_between(self, first: Moment, last: Moment) -> Bool {
  claim if first <= last {
    result == any term in @terms {
      at = max(first, term.starts)
      at <= last and not (term.ends is some(end) and end <= at)
    }
  }

  @terms.any(term => term.starts <= last and (term.ends is not some(end) or first < end))
}

// Every member, past and present, in the order of their ids.
pub type Roster = Map<Id, Member>

pub fn holds_office(roster: Roster, id: Id, at: Moment) -> Bool {
  claim result == any other, member in roster { other == id and member.is_in_office(at) }

  roster.get(id) is some(member) and member.is_in_office(at)
}

// All of this is public.
pub type Council {
  pub members: store.Table<Id, Member> = store.Table(),
  pub rulebooks: store.Table<Id, Rulebook> = store.Table(),
}

pub Council is store.Tables

pub fn Council.roster(self) -> Roster {
  claim every id: Id { result.get(id) == @members.row(id) }

  @members.all().to_map()
}
