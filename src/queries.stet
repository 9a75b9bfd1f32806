// Refuses a query name that the route doesn't take. The library would ignore it, and so answer
// another question than the one that was meant.
import error
import format
import url
import server/http { Response }
import ./meeting_views { Instant }
import ./pages { Paging }
import ./reports { AgreementQuery, DecisiveQuery, RecordQuery, Scope }

// A route that reads a query has to be listed here, or all of its names are refused.
fn names_read_by(pattern: Str) -> [Text] {
  match pattern {
    "/meetings" | "/closed-sessions" => names_in<Paging>
    "/meetings/:id/floor" | "/closed-sessions/:id/floor" => names_in<Instant>
    "/participation" => names_in<Scope>
    "/decisive-votes" => names_in<DecisiveQuery>
    "/agreement" => names_in<AgreementQuery>
    "/voting-record" => names_in<RecordQuery>
    else => []
  }
}

const names_in<T: http.Query>: List<Text> = match format.layout<T, http.InQuery>.shape() {
  :record(fields) => fields.map(field => field.name)
  else => panic("a query is a record")
}

// The library's usual order of refusals, with this one after 401. Every request but a health check
// comes through it.
pub data KnownNamesOnly {}

pub KnownNamesOnly is http.Order<Text> {
  fn answer(self, edit arrived: http.Arrived<Text>, steps: http.OrderSteps<Text>) -> Response {
    arrived.require_path()
    route = arrived.require_route()
    known: [Text] = if route.writes { [] } else { names_read_by(arrived.pattern(route)) }
    query = arrived.request().target().cut('?').1 else ""
    if url.parse_query(query).first_where(it => not known.has(it.name)) is some(stray) {
      arrived.require_caller()
      refusal = error.bad_request("isn't a query name that this route takes", code: "unknown_name")
      fail error.with_field(refusal, stray.name)
    }

    arrived.run(steps, route)
  }
}
