// The built server checks a new member against ten years of a 15-member council's weekly meetings.
import exec
import json
import time
import web
import ./built { post }

const weeks = 520
const votes_per_week = 20

fn member(id: Str) -> json.Writer {
  term = json.decode<json.Tree>(`{"starts":"2017-01-01T00:00:00Z"}`)
  json.object().put("id", id).put("name", id).put("terms", [term])
}

fn add_meeting(clerk: web.Client, week: Int, present: List<Text>) {
  at = (time.parse("2017-01-03T19:00:00Z") else panic("it's a time")) + 24h * 7 * week
  meeting = json.object().put("id", "w{week}").put("title", "Weekly").put("date", time.date(at))
  post(clerk, "/meetings", meeting.put("rulebook", "usual").finish())

  entries: Url = "/meetings/w{week}/entries"
  post(clerk, entries, entry("arrival", at).put("members", present).finish())
  for number in 0..votes_per_week {
    motion = entry("motion", at).put("motion", "m{number}").put("title", "A motion")
    post(clerk, entries, motion.put("majority", "simple").finish())
    post(clerk, entries, entry("vote", at).put("motion", "m{number}").put("yes", present).finish())
  }
}

fn entry(kind: Str, at: Moment) -> json.Writer { json.object().put("type", kind).put("at", at) }

fn main() {
  server = built.start()
  (_, clerk) = built.clients()
  post(
    clerk,
    "/rulebooks",
    `{"id":"usual","quorum":{"needs":{"more_than":"1/2"},"recused":"not_counted"},"majorities":{"simple":{"needs":{"more_than":"1/2"},"of":"votes_cast"}}}`,
  )

  ids = List.filled_by(15, number => "member-{number}")
  for id in ids { post(clerk, "/members", member(id).finish()) }

  // Only the last meeting would lose its quorum to a sixteenth member.
  for week in 1..weeks { add_meeting(clerk, week, ids) }
  add_meeting(clerk, weeks, ids[..8])

  extra = member("extra").finish()
  :response(refusal) = clerk.send("/members", web.Request { method: "POST", body: :json(extra) })
    else panic("there was no reply")
  if refusal.status != 409 or json.parse(refusal.body).at("meeting").text() != "w{weeks}" {
    panic("the check didn't reach the last meeting")
  }

  if exec.stop(server, :term, 10s) is not :exited(0) { panic("the server didn't stop cleanly") }
}
