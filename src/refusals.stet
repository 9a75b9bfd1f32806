// The 409s that say what in the record a write conflicts with. They're replies and not failures,
// since the server's own errors have no room for that. The store still discards their change.
import json { Json }
import server/http { Response }
import ./names { Id }
import ./problems { Problem }
import ./recounts { ChangedVote }

// It begins as the server's other errors do, and a field that's none is left out.
data Refusal is Json {
  error: Text,
  message: Text,
  entry: Int? = none,
  member: Id? = none,
  meeting: Id? = none,
  motion: Id? = none,
}

fn Refusal.send(self) -> Response { http.json(409, json.encode(self)) }

pub fn of_problem(problem: Problem) -> Response {
  Problem { entry, reason, member } = problem
  Refusal { error: reason.name, message: reason.message, entry, member }.send()
}

pub fn of_changed_vote(vote: ChangedVote) -> Response {
  ChangedVote { meeting, motion } = vote
  message = "That would change a vote's outcome. If the terms are right, ask for a `recount`."
  Refusal { error: "changes_outcome", message, meeting, motion }.send()
}
