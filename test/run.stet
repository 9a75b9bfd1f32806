// Runs the built server, for what a simulation can't show: real sockets and files, and the
// largest council and meeting that the limits allow.
import exec
import json
import web
import ./bodies { arrival, departure, meeting, member, moment, motion, rulebook, vote }
import ./built { blame, post, put, refusal }

const council_size = 1_000
const vote_count = 999  // With their motions and two arrivals, these fill a meeting.
const entries = "/meetings/full/entries"
const evening = moment("2027-01-12T19:00:00Z")

fn member_id(number: Int) -> Text { "{number}".pad_start(40, '0') }

fn everyone() -> List<Text> { List.filled_by(council_size, member_id) }

// Checks a number in a route's reply. `field` is written as in "votes.0.tally.yes", or as in
// "votes.size" for the length of a list.
fn check_count(api: web.Client, path: Url, field: Str, wanted: Int) {
  reply = json.parse(api.request(path, web.Request { max_body: 200_000_000 }).body)
  found = count_at(reply.root(), field) catch e { blame("GET", path, "has no {field}: {e}") }
  if found != wanted {
    blame("GET", path, "has {found} as {field}, and not {wanted}")
  }
}

fn count_at(root: json.Node, field: Str) -> Int {
  var node = root
  for step in field.split('.') {
    if step == "size" { return node.items().count() }
    node = if step.to_int() is some(place) { node.item(place) } else { node.at(step) }
  }

  node.int()
}

fn add_members(clerk: web.Client, ids: [Text]) {
  for id in ids {
    post(clerk, "/members", member(id, "n".repeat(1_000)).put("recount", true))
  }
}

fn add_vote(clerk: web.Client, number: Int, yes: List<Text>, no: List<Text>) {
  post(clerk, entries, motion(evening, "m{number}", "t".repeat(1_000)))
  post(clerk, entries, vote(evening, yes).put("motion", "m{number}").put("no", no))
}

// Most members are added last, with terms that reach back, since every write replays the meeting.
// For the same reason, they skip the check of its outcomes.
fn fill(clerk: web.Client) {
  post(clerk, "/rulebooks", rulebook(quorum: `{"members":2}`))
  post(clerk, "/meetings", meeting(evening).put("id", "full"))
  ids = everyone()
  add_members(clerk, ids[..2])
  post(clerk, entries, arrival(evening, ids[..2]))
  for number in 1..vote_count { add_vote(clerk, number, [ids[0]], [ids[1]]) }

  add_members(clerk, ids[2..])
  post(clerk, entries, arrival(evening, ids))
  add_vote(clerk, vote_count, ids[..501], ids[501..])

  // The meeting is now full.
  _ = refusal(clerk, "POST", entries, departure(evening, ids[..1]))
}

fn check_meeting(public: web.Client) {
  check_count(public, "/meetings/full", "votes.0.tally.absent", 998)
  check_count(public, entries, "entries.1999.number", 2_000)
  check_count(public, "/meetings/full/votes/m999", "tally.yes", 501)
  check_count(public, "/meetings/full/floor?at={evening + 1h}", "quorum.counted", council_size)
}

fn check_reports(public: web.Client) {
  check_count(public, "/participation", "members.0.votes.yes", vote_count)
  check_count(public, "/agreement", "matching_pairs", 499_500)
  check_count(public, "/decisive-votes", "meetings.0.votes.998.tally.no", 499)

  // The last member is the slowest to find in each roll, and only came for the last vote.
  last = member_id(council_size - 1)
  check_count(public, "/voting-record?member={last}", "meetings.0.votes.size", vote_count)
  check_count(public, "/voting-record?member={last}&position=no", "meetings.0.votes.size", 1)
}

// The early votes need this member for their quorum. Finding that replays the full meeting twice.
fn check_recount(clerk: web.Client) {
  no_terms = json.object().put("name", "Gone").raw("terms", "[]")
  _ = refusal(clerk, "PUT", "/members/{member_id(0)}", no_terms)
}

// Everyone comes early, and leaves a closed session before the votes, most of which name only two.
fn check_warnings(clerk: web.Client) {
  post(clerk, "/closed-sessions", meeting(evening).put("id", "pay"))
  put(clerk, "/meetings/full/entries/1", arrival(evening - 2h, everyone()))
  post(clerk, "/closed-sessions/pay/entries", arrival(evening - 2h, everyone()))
  post(clerk, "/closed-sessions/pay/entries", departure(evening - 1h, everyone()))
  check_count(clerk, "/closed-sessions/pay", "warnings.size", (vote_count - 1) * (council_size - 2))
}

// Now that everyone came early, nearly all of them are decisive in every vote. That reply takes
// most of a request's memory.
fn check_largest_page(public: web.Client) {
  check_count(public, "/decisive-votes", "meetings.0.votes.997.decisive.size", council_size - 1)
}

// The floor at the last vote is only there if the entries have moved.
fn check_move(clerk: web.Client, public: web.Client) {
  moved = moment("2026-01-12T19:00:00Z")
  put(clerk, "/meetings/full", meeting(moved).put("move_entries", true))
  check_count(public, "/meetings/full/floor?at={moved}&motion=m999", "quorum.counted", council_size)
}

// One consent vote of the whole council, on as many motions as a meeting has room for.
fn check_calendar(clerk: web.Client) {
  post(clerk, "/meetings", meeting(evening).put("id", "long"))
  log: Url = "/meetings/long/entries"
  motions = List.filled_by(vote_count, number => "m{number}")
  for id in motions { post(clerk, log, motion(evening, id)) }

  post(clerk, log, arrival(evening, everyone()))
  calendar = vote(evening, everyone()[1..]).put("motions", motions)
  post(clerk, log, calendar.put("method", "consent").put("declared", "carried"))

  // The vote counts once for each of its motions, which leaves room for just one more entry.
  post(clerk, log, arrival(evening, everyone()))
  _ = refusal(clerk, "POST", log, arrival(evening, everyone()))

  check_count(clerk, "/meetings/long", "votes.size", vote_count)
  check_count(clerk, "/participation", "members.0.presumed.yes", vote_count)
}

fn main() {
  var server = built.start()
  (public, clerk) = built.clients()
  fill(clerk)

  // It's all really on the disk.
  _ = exec.stop(server, :kill, 0s)
  server = built.start()

  check_meeting(public)
  check_reports(public)
  check_recount(clerk)
  check_warnings(clerk)
  check_largest_page(public)
  check_move(clerk, public)
  check_calendar(clerk)
  built.stop(server)
}
