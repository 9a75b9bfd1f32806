// The routes by which clerks read the record of closed sessions. recording.stet has their writes.
//
// These repeat the routes for meetings in public.stet on purpose. The limits in package.stet keep
// that module away from closed sessions, and privacy.stet's proof is about its answers.
import format
import json { Json }
import server/http { Request, Response }
import server/verbs { Verbs }
import ./clerks { Clerk }
import ./meeting_views { Instant, MeetingQuestion, Summary }
import ./names { Id }
import ./pages { Paging }
import ./state { database }
import ./warnings { Warning }

pub fn add_routes(edit router: http.Router<Text>) {
  router.read("GET /closed-sessions", (clerk: Clerk, request: Request, paging: Paging) => {
    ask(clerk, request, :list(paging))
  })

  // One full meeting of the largest council can give a session a million warnings.
  router.with(http.Options { memory: 1 << 30 }, group => {
    group.read("GET /closed-sessions/:id", show_session)
  })

  router.read(
    "GET /closed-sessions/:id/floor",
    (clerk: Clerk, request: Request, id: Id, when: Instant) => ask(
      clerk,
      request,
      :floor(id, when),
    ),
  )

  router.read("GET /closed-sessions/:id/entries", (clerk: Clerk, request: Request, id: Id) => {
    ask(clerk, request, :entries(id))
  })

  router.read(
    "GET /closed-sessions/:id/votes/:motion",
    (clerk: Clerk, request: Request, id: Id, motion: Id) => ask(clerk, request, :vote(id, motion)),
  )
}

data SessionSummary is Json { summary: format.Flat<Summary>, warnings: List<Warning> }

fn show_session(clerk: Clerk, request: Request, id: Id) -> Response {
  database.read(request, state => {
    sessions = state.closed_sessions(clerk)
    http.json_of(200, SessionSummary {
      summary: format.Flat(meeting_views.summary(state.council, sessions, id)),
      warnings: warnings.of_session(state.council, state.open, sessions, id),
    })
  })
}

fn ask(clerk: Clerk, request: Request, question: MeetingQuestion) -> Response {
  database.read(request, state => {
    meeting_views.answer(state.council, state.closed_sessions(clerk), question)
  })
}
