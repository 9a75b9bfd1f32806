// Who sits on the council and when, and the rules that it has adopted.
import json { Json }
import server/store
import ./names { Id, Label }
import ./rulebook { Rulebook }

pub const max_members = 1_000
pub const max_rulebooks = 1_000

// A time in office, from `starts` up to but not including `ends`.
pub data Term { starts: Moment, ends: Moment? }
  where ends is not some(end) or starts < end, "a term must end after it starts"

pub Term is Json

pub type Terms = List<Term> where it.size <= 50, "may have at most 50 terms"

pub data Member { name: Label, terms: Terms }

// All of this is public.
pub type Council {
  pub members: store.Table<Id, Member> = store.Table(),
  pub rulebooks: store.Table<Id, Rulebook> = store.Table(),
}

pub Council is store.Tables
