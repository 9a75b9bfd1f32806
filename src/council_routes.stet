// The routes for the council's members and rulebooks, which clerks keep and anyone can read.
import error
import json { Json }
import server/http { Anyone, Created, Reply, Request, Response }
import server/verbs { Verbs }
import ./clerks { Clerk }
import ./council { Member, Terms }
import ./names { Id, Label }
import ./recounts { ChangedVote }
import ./rulebook { Majorities, Quorum, Rulebook }
import ./state { database, State }
import ./versions

pub fn add_routes(edit router: http.Router<Text>) {
  router.read("GET /members", list_members)
  router.read("GET /rulebooks", list_rulebooks)
  router.write("POST /rulebooks", add_rulebook)

  // A change of terms may have to replay every open meeting twice.
  router.with(http.Options { cpu: 5s }, group => {
    group.write("POST /members", add_member)
    group.write("PUT /members/:id", correct_member)
  })
}

data ListedMember is Json { id: Id, version: Text, name: Label, terms: Terms }
data MemberList is Json { members: List<ListedMember> }

fn list_members(_: Anyone, request: Request) -> MemberList {
  database.read(request, state => MemberList {
    members: state.council.members.all().to_list().map(((id, member)) => {
      ListedMember {
        id,
        version: versions.of_member(member),
        name: member.name,
        terms: member.terms,
      }
    }),
  })
}

data NewMember is Json { id: Id, name: Label, terms: Terms, recount: Bool = false }
data NamedMember is Json { id: Id, name: Label, terms: Terms }

fn add_member(clerk: Clerk, request: Request, new: NewMember) -> Response {
  NewMember { id, name, terms, recount } = new
  database.write(request, clerk, (state, _) => {
    if state.council.members.has(id) { fail error.conflict(code: "id_taken") }
    reply = Created(NamedMember { id, name, terms }).respond()
    save(edit state, id, Member { name, terms }, recount, reply)
  })
}

data MemberDetails is Json { name: Label, terms: Terms, recount: Bool = false }

fn correct_member(clerk: Clerk, request: Request, id: Id, new: MemberDetails) -> Response {
  database.write(request, clerk, (state, _) => {
    versions.check(request, state.council.members.get(id).map(it => versions.of_member(it)))
    if not state.council.members.has(id) { fail error.not_found() }
    save(edit state, id, Member { name: new.name, terms: new.terms }, new.recount, http.empty(204))
  })
}

// Like the server's other errors, and it also says which vote would change.
data Refusal is Json { error: Text, message: Text, meeting: Id, motion: Id }

fn save(
  edit state: State,
  id: Id,
  member: Member,
  recount: Bool,
  take reply: Response,
) -> Response {
  recounts.save_member(edit state.council, state.open, id, member, recount) catch ChangedVote(it) {
    // The store discards a change that's answered with a 409.
    refusal = Refusal {
      error: "changes_outcome",
      message: "That would change a vote's outcome. If the terms are right, ask for a `recount`.",
      meeting: it.meeting,
      motion: it.motion,
    }

    return http.json(409, json.encode(refusal))
  }

  reply
}

data NamedRulebook is Json { id: Id, quorum: Quorum, majorities: Majorities }
data RulebookList is Json { rulebooks: List<NamedRulebook> }

fn list_rulebooks(_: Anyone, request: Request) -> RulebookList {
  database.read(request, state => RulebookList {
    rulebooks: state.council.rulebooks.all().to_list().map(((id, rules)) => {
      NamedRulebook { id, quorum: rules.quorum, majorities: rules.majorities }
    }),
  })
}

fn add_rulebook(clerk: Clerk, request: Request, new: NamedRulebook) -> Response {
  database.write(request, clerk, (state, _) => {
    if state.council.rulebooks.has(new.id) { fail error.conflict(code: "id_taken") }
    rules = Rulebook { quorum: new.quorum, majorities: new.majorities }
    state.council.rulebooks.insert(new.id, rules)
    Created(new).respond()
  })
}
