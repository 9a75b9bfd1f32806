// The routes by which clerks record open meetings and closed sessions. Both are recorded alike,
// each in its own archive.
import json { Json }
import time { Date }
import server/http { Created, Reply, Request, Response }
import server/verbs { Verbs }
import ./archive { Archive, Meeting }
import ./clerks { Clerk }
import ./council { Council }
import ./entries { Entry }
import ./names { Id, Label }
import ./problems { Problem }
import ./refusals
import ./revisions { MeetingDetails }
import ./state { database }
import ./versions

type Kind = open | closed

pub fn add_routes(edit router: http.Router<Text>) {
  add_routes_for(edit router, :open)
  add_routes_for(edit router, :closed)
}

// Each path is written out whole, since the compiler checks it against its handler.
// allow(mass-assignment): a clerk writes the whole of an entry.
fn add_routes_for(edit router: http.Router<Text>, kind: Kind) {
  is_open = kind is :open
  router.write(
    if is_open { "POST /meetings" } else { "POST /closed-sessions" },
    (clerk: Clerk, request: Request, new: NewMeeting) => {
      write(clerk, request, kind, :add_meeting(new))
    },
  )

  router.write(
    if is_open { "PUT /meetings/:id" } else { "PUT /closed-sessions/:id" },
    (clerk: Clerk, request: Request, id: Id, new: MeetingDetails) => {
      write(clerk, request, kind, :correct_meeting(id, new))
    },
  )

  router.write(
    if is_open { "DELETE /meetings/:id" } else { "DELETE /closed-sessions/:id" },
    (clerk: Clerk, request: Request, id: Id) => {
      write(clerk, request, kind, :remove_meeting(id))
    },
  )

  router.write(
    if is_open { "POST /meetings/:id/entries" } else { "POST /closed-sessions/:id/entries" },
    (clerk: Clerk, request: Request, id: Id, entry: Entry) => {
      write(clerk, request, kind, :add_entry(id, entry))
    },
  )

  router.write(
    if is_open {
      "PUT /meetings/:id/entries/:number"
    } else {
      "PUT /closed-sessions/:id/entries/:number"
    },
    (clerk: Clerk, request: Request, id: Id, number: Int, entry: Entry) => {
      write(clerk, request, kind, :correct_entry(id, number, entry))
    },
  )

  router.write(
    if is_open {
      "DELETE /meetings/:id/entries/:number"
    } else {
      "DELETE /closed-sessions/:id/entries/:number"
    },
    (clerk: Clerk, request: Request, id: Id, number: Int) => {
      write(clerk, request, kind, :strike_entry(id, number))
    },
  )
}

data NewMeeting is Json { id: Id, title: Label, date: Date, rulebook: Id }
data AddedEntry is Json { number: Int }

type Revision =
  | add_meeting(NewMeeting)
  | correct_meeting(Id, MeetingDetails)
  | remove_meeting(Id)
  | add_entry(Id, Entry)
  | correct_entry(Id, Int, Entry)
  | strike_entry(Id, Int)

fn write(clerk: Clerk, request: Request, kind: Kind, revision: Revision) -> Response {
  database.write(request, clerk, (state, _) => {
    match kind {
      :open => apply(request, revision, state.council, edit state.open)
      :closed => apply(request, revision, copy state.council, edit state.closed_sessions(clerk))
    } catch Problem(problem) {
      refusals.of_problem(problem)
    }
  })
}

fn check_version(request: Request, revision: Revision, archive: Archive) {
  current = match revision {
    :add_meeting(_) | :add_entry(_, _) => return
    :correct_meeting(id, _) | :remove_meeting(id) =>
      archive.meetings.get(id).map(it => versions.of_meeting(it))
    :correct_entry(id, number, _) | :strike_entry(id, number) =>
      archive.entries.get((id, number)).map(it => versions.of_entry(it))
  }

  versions.check(request, current)
}

fn apply(
  request: Request,
  revision: Revision,
  council: Council,
  edit archive: Archive,
) -> Response {
  check_version(request, revision, archive)
  match revision {
    :add_meeting(new) => {
      meeting = Meeting { title: new.title, date: new.date, rulebook: new.rulebook }
      revisions.add_meeting(edit archive, council, new.id, meeting)
      return Created(new).respond()
    }
    :correct_meeting(id, new) => revisions.correct_meeting(edit archive, council, id, new)
    :remove_meeting(id) => revisions.remove_meeting(edit archive, id)
    :add_entry(id, entry) => {
      number = revisions.add_entry(edit archive, council, id, entry)
      return Created(AddedEntry { number }).respond()
    }
    :correct_entry(id, number, entry) =>
      revisions.correct_entry(edit archive, council, id, number, entry)
    :strike_entry(id, number) => revisions.strike_entry(edit archive, council, id, number)
  }

  http.empty(204)
}
