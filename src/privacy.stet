// Proves that closed sessions make no difference to what the public reads. Nothing calls this code.
import error
import server/http { Response }
import ./archive { Archive }
import ./clerks { Clerk }
import ./public { Question }
import ./state { State }

type ReplyOrRefusal = replied(Response) | refused(error.Error)

fn reply_to(state: State, question: Question) -> ReplyOrRefusal {
  :replied(public.answer(state, question) catch refusal { return :refused(refusal) })
}

// If a clerk replaces the closed sessions with any others at all, every public question gets the
// same reply, or the same refusal, as it did before.
pub fn closed_sessions_change_no_answer(
  edit state: State,
  question: Question,
  clerk: Clerk,
  take other_sessions: Archive,
) -> ProofOnly<Bool> fails nothing {
  claim result

  before = reply_to(state, question)
  state.closed_sessions(clerk) = take other_sessions
  proof_only(identical(before, reply_to(state, question)))
}
