// The routes by which clerks keep the council's details.
import error
import json { Json }
import server/http { Created, Reply, Request, Response }
import server/verbs { Verbs }
import ./clerks { Clerk }
import ./council { Member, Terms }
import ./names { Id, Label }
import ./state { database }

pub fn add_routes(edit router: http.Router<Text>) { router.write("POST /members", add_member) }

data NewMember is Json { id: Id, name: Label, terms: Terms }

fn add_member(clerk: Clerk, request: Request, new: NewMember) -> Response {
  database.write(request, clerk, (state, _) => {
    if state.council.members.has(new.id) { fail error.conflict(code: "id_taken") }
    state.council.members.insert(new.id, Member { name: new.name, terms: new.terms })
    Created(new).respond()
  })
}
