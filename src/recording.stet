// The routes by which clerks record meetings.
import error
import json { Json }
import time { Date }
import server/http { Created, Reply, Request, Response }
import server/verbs { Verbs }
import ./archive { Archive, Meeting }
import ./clerks { Clerk }
import ./council { Council }
import ./entries { Entry }
import ./minutes { Problem, Reason }
import ./names { Id, Label }
import ./state { database }

pub fn add_routes(edit router: http.Router<Text>) {
  router.write("POST /meetings", add_meeting)
  router.write("PUT /meetings/:id", correct_meeting)
  router.write("DELETE /meetings/:id", remove_meeting)

  // allow(mass-assignment): a clerk writes the whole of an entry.
  router.write("POST /meetings/:id/entries", add_entry)

  // allow(mass-assignment): a clerk writes the whole of an entry.
  router.write("PUT /meetings/:id/entries/:number", correct_entry)
  router.write("DELETE /meetings/:id/entries/:number", strike_entry)
}

data NewMeeting is Json { id: Id, title: Label, date: Date, rulebook: Id }

fn add_meeting(clerk: Clerk, request: Request, new: NewMeeting) -> Response {
  write(clerk, request, (council, archive) => {
    meeting = Meeting { title: new.title, date: new.date, rulebook: new.rulebook }
    archive.add_meeting(council, new.id, meeting)
    Created(new).respond()
  })
}

data MeetingDetails is Json { title: Label, date: Date, rulebook: Id }

fn correct_meeting(clerk: Clerk, request: Request, id: Id, new: MeetingDetails) -> Response {
  write(clerk, request, (council, archive) => {
    archive.correct_meeting(council, id, new.title, new.date, new.rulebook)
    http.empty(204)
  })
}

fn remove_meeting(clerk: Clerk, request: Request, id: Id) -> Response {
  write(clerk, request, (_, archive) => {
    archive.remove_meeting(id)
    http.empty(204)
  })
}

data AddedEntry is Json { number: Int }

fn add_entry(clerk: Clerk, request: Request, id: Id, entry: Entry) -> Response {
  write(clerk, request, (council, archive) => {
    Created(AddedEntry { number: archive.add_entry(council, id, entry) }).respond()
  })
}

fn correct_entry(clerk: Clerk, request: Request, id: Id, number: Int, entry: Entry) -> Response {
  write(clerk, request, (council, archive) => {
    archive.correct_entry(council, id, number, entry)
    http.empty(204)
  })
}

fn strike_entry(clerk: Clerk, request: Request, id: Id, number: Int) -> Response {
  write(clerk, request, (council, archive) => {
    archive.strike_entry(council, id, number)
    http.empty(204)
  })
}

// Like the server's other errors, and it also says which entry and member are at fault.
data Refusal is Json { error: Reason, message: Text, entry: Int, member: Id? }

inline fn write(
  clerk: Clerk,
  request: Request,
  change: pure fn(Council, edit Archive) -> Response fails error.Error | Problem,
) -> Response {
  database.write(request, clerk, (state, _) => {
    change(state.council, edit state.open) catch Problem(problem) {
      Problem { entry, reason, member } = problem
      http.json(409, json.encode(Refusal { error: reason, message: reason.message, entry, member }))
    }
  })
}
