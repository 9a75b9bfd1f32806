// The routes for the council's members and rulebooks, which clerks keep and anyone can read.
import error
import json { Json }
import server/http { Anyone, Created, Reply, Request, Response }
import server/verbs { Verbs }
import ./clerks { Clerk }
import ./council { Member, Terms }
import ./names { Id, Label }
import ./recounts { ChangedVote, save_member }
import ./refusals
import ./rulebook { Majorities, Quorum, Rulebook }
import ./state { database }
import ./versions

pub fn add_routes(edit router: http.Router<Text>) {
  router.read("GET /members", list_members)
  router.read("GET /rulebooks", list_rulebooks)
  router.write("POST /rulebooks", add_rulebook)

  // A change of terms may have to replay every open meeting twice.
  router.with(http.Options { cpu: 5s }, group => {
    group.write("POST /members", add_member)
    group.write("PUT /members/:id", correct_member)
  })
}

// A member in any reply. Only the list gives a `version`.
data ShownMember is Json { id: Id, version: Text? = none, name: Label, terms: Terms }
data MemberList is Json { members: List<ShownMember> }

fn list_members(_: Anyone, request: Request) -> MemberList {
  database.read(request, state => MemberList {
    members: state.council.members.all().to_list().map(((id, member)) => {
      ShownMember {
        id,
        version: versions.of_member(member),
        name: member.name,
        terms: member.terms,
      }
    }),
  })
}

// A correction has the id in its path. These two don't share their fields by `format.Flat`, which
// would change the field that a 400 names when several are wrong.
data NewMember is Json { id: Id, name: Label, terms: Terms, recount: Bool = false }
data MemberDetails is Json { name: Label, terms: Terms, recount: Bool = false }

fn add_member(clerk: Clerk, request: Request, new: NewMember) -> Response {
  NewMember { id, name, terms, recount } = new
  database.write(request, clerk, (state, _) => {
    if state.council.members.has(id) { fail error.conflict(code: "id_taken") }
    member = Member { name, terms }
    save_member(edit state.council, state.open, id, member, recount) catch ChangedVote(vote) {
      return refusals.of_changed_vote(vote)
    }

    Created(ShownMember { id, name, terms }).respond()
  })
}

fn correct_member(clerk: Clerk, request: Request, id: Id, new: MemberDetails) -> Response {
  database.write(request, clerk, (state, _) => {
    versions.check(request, state.council.members.get(id).map(it => versions.of_member(it)))
    if not state.council.members.has(id) { fail error.not_found() }
    member = Member { name: new.name, terms: new.terms }
    save_member(edit state.council, state.open, id, member, new.recount) catch ChangedVote(vote) {
      return refusals.of_changed_vote(vote)
    }

    http.empty(204)
  })
}

data NamedRulebook is Json { id: Id, quorum: Quorum, majorities: Majorities }
data RulebookList is Json { rulebooks: List<NamedRulebook> }

fn list_rulebooks(_: Anyone, request: Request) -> RulebookList {
  database.read(request, state => RulebookList {
    rulebooks: state.council.rulebooks.all().to_list().map(((id, rules)) => {
      NamedRulebook { id, quorum: rules.quorum, majorities: rules.majorities }
    }),
  })
}

fn add_rulebook(clerk: Clerk, request: Request, new: NamedRulebook) -> Response {
  database.write(request, clerk, (state, _) => {
    if state.council.rulebooks.has(new.id) { fail error.conflict(code: "id_taken") }
    rules = Rulebook { quorum: new.quorum, majorities: new.majorities }
    state.council.rulebooks.insert(new.id, rules)
    Created(new).respond()
  })
}
