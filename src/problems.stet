// The ways in which an entry can contradict the rest of the record.
import json { Json }
import ./names { Id }

pub table Reason   | message: Str {
  not_in_office    | "The member isn't in office at that time."
  not_present      | "The member isn't in the room at that time."
  recused          | "The member is recused from that motion."
  two_ballots      | "The member is listed twice in that vote."
  unknown_motion   | "That motion hasn't been entered by that time."
  repeated_motion  | "The meeting already has a motion with that id."
  unknown_majority | "The meeting's rulebook has no such majority."
  already_voted    | "That motion has been voted on by that time."
}

// Something that an entry says, and that can't have happened. It never adds a ballot to a count.
pub data Problem { entry: Int, reason: Reason, member: Id? = none }
pub Problem is Json
