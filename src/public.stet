// The routes by which anyone reads the record of open meetings.
import server/http { Anyone, Request, Response }
import server/verbs { Verbs }
import ./meeting_views { Instant, MeetingQuestion }
import ./names { Id }
import ./pages { Paging }
import ./reports { AgreementQuery, DecisiveQuery, RecordQuery, Report, Scope }
import ./state { database, State }

pub fn add_routes(edit router: http.Router<Text>) {
  router.read("GET /meetings", (_: Anyone, request: Request, paging: Paging) => {
    ask(request, :meetings(:list(paging)))
  })

  router.read("GET /meetings/:id", (_: Anyone, request: Request, id: Id) => {
    ask(request, :meetings(:summary(id)))
  })

  router.read("GET /meetings/:id/floor", (_: Anyone, request: Request, id: Id, when: Instant) => {
    ask(request, :meetings(:floor(id, when)))
  })

  router.read("GET /meetings/:id/entries", (_: Anyone, request: Request, id: Id) => {
    ask(request, :meetings(:entries(id)))
  })

  router.read(
    "GET /meetings/:id/votes/:motion",
    (_: Anyone, request: Request, id: Id, motion: Id) => {
      ask(request, :meetings(:vote(id, motion)))
    },
  )

  router.read("GET /participation", (_: Anyone, request: Request, scope: Scope) => {
    ask(request, :report(:participation(scope)))
  })

  router.read("GET /decisive-votes", (_: Anyone, request: Request, query: DecisiveQuery) => {
    ask(request, :report(:decisive(query)))
  })

  router.read("GET /agreement", (_: Anyone, request: Request, query: AgreementQuery) => {
    ask(request, :report(:agreement(query)))
  })

  router.read("GET /voting-record", (_: Anyone, request: Request, query: RecordQuery) => {
    ask(request, :report(:record(query)))
  })
}

// privacy.stet proves that no answer depends on a closed session, so add a case for each new route.
pub type Question = meetings(MeetingQuestion) | report(Report)

fn ask(request: Request, question: Question) -> Response {
  database.read(request, state => answer(state, question))
}

pub fn answer(state: State, question: Question) -> Response {
  match question {
    :meetings(about) => meeting_views.answer(state.council, state.open, about)
    :report(report) => reports.answer(state.council, state.open, report)
  }
}
