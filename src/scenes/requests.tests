// How a scene starts the server and writes to it. Each kind of request is written here once.
import json
import server/scenarios { Reply, TestClient, anonymous, as_user }
import ../entries { Entry }
import ../main
import ../samples { jan_5 }

pub fn with_server(scene: fn()) {
  settings = ["HEAD_CLERK_NAME=head", "HEAD_CLERK_PASSWORD=head password"]
  scenarios.run(main.main, settings: settings, scene)
}

pub fn log_in(name: Str) -> TestClient {
  as_user(name)
    .with_login(anonymous().post("/login", "name={name}&password={name}+password", :form))
}

pub fn add_clerk(head: TestClient, name: Str) -> Reply {
  head.post("/clerks", json.object().put("name", name).put("password", "{name} password").finish())
}

pub fn term(starts: Str, ends: Str?) -> json.Writer {
  endless = json.object().put("starts", starts)
  if ends is some(end) { endless.put("ends", end) } else { endless }
}

// A member's name and their one term.
pub fn member_details(
  name: Str,
  starts: Str = "2026-01-01T00:00:00Z",
  ends: Str? = none,
) -> json.Writer {
  json.object().put("name", name).put("terms", [term(starts, ends).finish_raw()])
}

pub fn add_member(clerk: TestClient, id: Str, since: Str = "2026-01-01") -> Reply {
  details = member_details("Councillor {id}", "{since}T00:00:00Z")
  clerk.post("/members", details.put("id", id).finish())
}

// Ends the term of a member who has served since 2026.
pub fn end_term(clerk: TestClient, id: Str, ends: Str) -> Reply {
  clerk.put("/members/{id}", member_details("Councillor {id}", ends: ends).finish())
}

pub const over_half = `{"more_than":"1/2"}`

pub fn majority(needs: Str = over_half, of: Str = "votes_cast") -> json.Writer {
  json.object().raw("needs", needs).put("of", of)
}

pub fn usual_majorities() -> json.Writer {
  two_thirds = majority(`{"at_least":"2/3"}`, of: "in_office")
  json
    .object()
    .object("simple", majority())
    .object("two-thirds", two_thirds)
    .object("budget", two_thirds.put("roll_call_only", true))
}

pub fn add_rulebook(
  clerk: TestClient,
  id: Str,
  quorum: Str = over_half,
  recused: Str = "not_counted",
  take majorities: json.Writer = usual_majorities(),
) -> Reply {
  attendance = json.object().raw("needs", quorum).put("recused", recused)
  rules = json.object().put("id", id).object("quorum", attendance).object("majorities", majorities)
  clerk.post("/rulebooks", rules.finish())
}

pub const jan = "/meetings/jan"
pub const jan_entries = "/meetings/jan/entries"

pub fn meeting_details(
  title: Str = "January",
  date: Str = jan_5,
  rulebook: Str = "usual",
) -> json.Writer {
  json.object().put("title", title).put("date", date).put("rulebook", rulebook)
}

pub fn meeting_body(id: Str, date: Str = jan_5, rulebook: Str = "usual") -> Text {
  meeting_details("Meeting {id}", date, rulebook).put("id", id).finish()
}

pub fn correct_meeting(
  clerk: TestClient,
  path: Str,
  title: Str = "January",
  date: Str = jan_5,
  rulebook: Str = "usual",
) -> Reply {
  clerk.put(path, meeting_details(title, date, rulebook).finish())
}

pub fn move_to(clerk: TestClient, path: Str, date: Str, title: Str = "January") -> Reply {
  clerk.put(path, meeting_details(title, date).put("move_entries", true).finish())
}

// Adds the meeting at this path, such as /meetings/jan, and then its entries.
pub fn record(clerk: TestClient, path: Str, entries: [Entry], date: Str = jan_5) {
  (list, id) = path.cut_last('/')
  body = meeting_body(id else panic("the path has an id"), date)
  expect clerk.post(list, body).status() == 201
  add_entries(clerk, path, entries)
}

pub fn post_entry(clerk: TestClient, path: Str, entry: Entry) -> Reply {
  clerk.post("{path}/entries", json.encode(entry))
}

pub fn put_entry(clerk: TestClient, path: Str, number: Int, entry: Entry) -> Reply {
  clerk.put("{path}/entries/{number}", json.encode(entry))
}

pub fn add_entries(clerk: TestClient, path: Str, entries: [Entry]) {
  for entry in entries { expect post_entry(clerk, path, entry).status() == 201 }
}
