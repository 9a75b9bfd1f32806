// The clerks' accounts. Nobody else signs in, and nobody signs up by themselves.
import error
import json { Json }
import settings
import server/account { Password }
import server/http { Created, Reply, Anyone, NoLimit, Request, Response, SignedIn }
import server/members
import server/verbs { Verbs }
import ./state { clerk_role, database, head_clerk_role }

pub type Clerk = http.Staff<Text>

pub fn add_routes(edit router: http.Router<Text>) {
  router.write("POST /logout", log_out)
  router.read("GET /clerks", list)
  router.write("DELETE /clerks/:id", remove)

  // Hashing a password needs a longer time limit.
  router.with(members.slow, group => {
    group.write("POST /login", log_in)
    group.write("POST /password", change_password)
    group.write("POST /clerks", add)
  })
}

// Adds the head clerk whom the settings name, if that name is new. They outrank every earlier one,
// so that they can remove a predecessor who has left or can't be trusted.
pub fn appoint_head() {
  accounts = database.members()
  named = accounts.by_name(settings.text("HEAD_CLERK_NAME") else "")

  // Older data can have several with the highest role, and then the latest is the current one.
  current = accounts.list().items.sorted_by(it => it.role).last()

  // The library warns of a used name unless its account already has the role that's asked for.
  role = match current {
    some(head) => if named?.id == head.id { head.role } else { head.role + 1 }
    none => head_clerk_role
  }

  members.add_admin_from_env("HEAD_CLERK_NAME", "HEAD_CLERK_PASSWORD", database, role)
}

// server/members limits how often this is tried.
fn log_in(_: Anyone<NoLimit>, request: Request) -> Response {
  members.log_in_by_name(request, database)
}

fn log_out(caller: SignedIn<Text>, request: Request) -> Response {
  members.log_out(request, caller, database)
}

data NewPassword is Json { old_password: Password, new_password: Password }

fn change_password(caller: SignedIn<Text>, request: Request, form: NewPassword) -> Response {
  members.new_password(request, caller, form.old_password, form.new_password, database, (_, it) => {
    it.to_response()
  })
}

fn require_head(clerk: Clerk) {
  if clerk.role < head_clerk_role { fail error.forbidden(code: "not_head_clerk") }
}

data Account is Json { id: Text, name: Text, is_head: Bool }
data AccountList is Json { clerks: List<Account> }

fn list(_: Clerk) -> AccountList {
  AccountList {
    clerks: database.members().list().items.map(it => {
      Account { id: it.id, name: it.name, is_head: it.role >= head_clerk_role }
    }),
  }
}

data NewClerk is Json { name: Text, password: Text }

fn add(head: Clerk, request: Request, new: NewClerk) -> Response {
  require_head(head)
  hash = members.hash_password(new.password, database)
  database.write(request, head, (_, tx) => {
    added = members.add_account(edit tx, new.name, hash, database)
    members.set_role(edit tx, added.id, clerk_role, members.as_staff(head), database)
    Created(Account { id: added.id, name: added.name, is_head: false }).respond()
  })
}

// This ends their sessions too. The library refuses unless the caller outranks them.
fn remove(head: Clerk, request: Request, id: Str) -> Response {
  require_head(head)
  database.write(request, head, (_, tx) => {
    members.remove_account(edit tx, id, members.as_staff(head), database)
    http.empty(204)
  })
}
