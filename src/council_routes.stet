// The routes for the council's members and rulebooks, which clerks keep and anyone can read.
import error
import json { Json }
import server/http { Anyone, Created, Reply, Request, Response }
import server/verbs { Verbs }
import ./clerks { Clerk }
import ./council { Member, Terms }
import ./names { Id, Label }
import ./rulebook { Majorities, Quorum, Rulebook }
import ./state { database }
import ./versions

pub fn add_routes(edit router: http.Router<Text>) {
  router.read("GET /members", list_members)
  router.write("POST /members", add_member)
  router.write("PUT /members/:id", correct_member)
  router.read("GET /rulebooks", list_rulebooks)
  router.write("POST /rulebooks", add_rulebook)
}

data NamedMember is Json { id: Id, name: Label, terms: Terms }
data ListedMember is Json { id: Id, version: Text, name: Label, terms: Terms }
data MemberList is Json { members: List<ListedMember> }

fn list_members(_: Anyone, request: Request) -> MemberList {
  database.read(request, state => MemberList {
    members: state.council.members.all().to_list().map(((id, member)) => {
      ListedMember {
        id,
        version: versions.of_member(member),
        name: member.name,
        terms: member.terms,
      }
    }),
  })
}

fn add_member(clerk: Clerk, request: Request, new: NamedMember) -> Response {
  database.write(request, clerk, (state, _) => {
    if state.council.members.has(new.id) { fail error.conflict(code: "id_taken") }
    state.council.members.insert(new.id, Member { name: new.name, terms: new.terms })
    Created(new).respond()
  })
}

data MemberDetails is Json { name: Label, terms: Terms }

fn correct_member(clerk: Clerk, request: Request, id: Id, new: MemberDetails) -> Response {
  database.write(request, clerk, (state, _) => {
    versions.check(request, state.council.members.get(id).map(it => versions.of_member(it)))
    if not state.council.members.has(id) { fail error.not_found() }
    state.council.members.put(id, Member { name: new.name, terms: new.terms })
    http.empty(204)
  })
}

data NamedRulebook is Json { id: Id, quorum: Quorum, majorities: Majorities }
data RulebookList is Json { rulebooks: List<NamedRulebook> }

fn list_rulebooks(_: Anyone, request: Request) -> RulebookList {
  database.read(request, state => RulebookList {
    rulebooks: state.council.rulebooks.all().to_list().map(((id, rules)) => {
      NamedRulebook { id, quorum: rules.quorum, majorities: rules.majorities }
    }),
  })
}

fn add_rulebook(clerk: Clerk, request: Request, new: NamedRulebook) -> Response {
  database.write(request, clerk, (state, _) => {
    if state.council.rulebooks.has(new.id) { fail error.conflict(code: "id_taken") }
    rules = Rulebook { quorum: new.quorum, majorities: new.majorities }
    state.council.rulebooks.insert(new.id, rules)
    Created(new).respond()
  })
}
