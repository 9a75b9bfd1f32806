// The built server checks a new member against ten years of a 15-member council's weekly meetings.
import web
import ./bodies { arrival, meeting, member, moment, motion, over_half, rulebook, vote }
import ./built { post }

const weeks = 520
const votes_per_week = 20

fn add_meeting(clerk: web.Client, week: Int, present: List<Text>) {
  at = moment("2017-01-03T19:00:00Z") + 24h * 7 * week
  post(clerk, "/meetings", meeting(at).put("id", "w{week}"))

  entries: Url = "/meetings/w{week}/entries"
  post(clerk, entries, arrival(at, present))
  for number in 0..votes_per_week {
    post(clerk, entries, motion(at, "m{number}"))
    post(clerk, entries, vote(at, present).put("motion", "m{number}"))
  }
}

fn main() {
  server = built.start()
  (_, clerk) = built.clients()
  post(clerk, "/rulebooks", rulebook(quorum: over_half))
  ids = List.filled_by(15, number => "member-{number}")
  for id in ids { post(clerk, "/members", member(id, name: id)) }

  // Only the last meeting would lose its quorum to a sixteenth member.
  for week in 1..weeks { add_meeting(clerk, week, ids) }
  add_meeting(clerk, weeks, ids[..8])

  refusal = built.refusal(clerk, "POST", "/members", member("extra", name: "extra"))
  if refusal.at("meeting").text() != "w{weeks}" { panic("the check didn't reach the last meeting") }

  built.stop(server)
}
