// Runs the built server, for what a simulation can't show: real sockets and files, and the
// largest council and meeting that the limits allow.
import exec
import json
import web
import ./built { post, put, start }

const council_size = 1_000
const vote_count = 999  // With their motions and two arrivals, these fill a meeting.
const entries = "/meetings/full/entries"

fn member_id(number: Int) -> Text { "{number}".pad_start(40, '0') }

fn entry(kind: Str, hour: Int = 19) -> json.Writer {
  json.object().put("type", kind).put("at", "2027-01-12T{hour}:00:00Z")
}

fn add_members(api: web.Client, first: Int, end: Int) -> List<Text> {
  term = json.decode<json.Tree>(`{"starts":"2020-01-01T00:00:00Z"}`)
  ids = List.filled_by(end - first, place => member_id(first + place))
  for id in ids {
    member = json.object().put("id", id).put("name", "n".repeat(1_000)).put("terms", [copy term])
    post(api, "/members", member.put("recount", true).finish())
  }

  ids
}

fn add_vote(api: web.Client, number: Int, yes: List<Text>, no: List<Text>) {
  motion = entry("motion").put("motion", "m{number}").put("title", "t".repeat(1_000))
  post(api, entries, motion.put("majority", "simple").finish())
  post(
    api,
    entries,
    entry("vote").put("motion", "m{number}").put("yes", yes).put("no", no).finish(),
  )
}

// Most members are added last, with terms that reach back, since every write replays the meeting.
// For the same reason, they skip the check of its outcomes.
fn fill(api: web.Client) {
  post(
    api,
    "/rulebooks",
    `{"id":"usual","quorum":{"needs":{"members":2},"recused":"not_counted"},"majorities":{"simple":{"needs":{"more_than":"1/2"},"of":"votes_cast"}}}`,
  )
  post(api, "/meetings", `{"id":"full","title":"Full","date":"2027-01-12","rulebook":"usual"}`)
  early = add_members(api, 0, 2)
  post(api, entries, entry("arrival").put("members", early).finish())
  for number in 1..vote_count { add_vote(api, number, [early[0]], [early[1]]) }

  everyone = early + add_members(api, 2, council_size)
  post(api, entries, entry("arrival").put("members", everyone).finish())
  add_vote(api, vote_count, everyone[..501], everyone[501..])
}

fn check_count(
  api: web.Client,
  path: Url,
  wanted: Int,
  find: fn(json.Node) -> Int fails json.Error,
) {
  found = find(json.parse(api.get(path).body).root())
  if found != wanted { panic("a count is {found}, and not {wanted}") }
}

// Everyone comes early, and leaves a closed session before the votes, most of which name only two.
fn check_warnings(clerk: web.Client) {
  everyone = List.filled_by(council_size, member_id)
  post(
    clerk,
    "/closed-sessions",
    `{"id":"pay","title":"Pay","date":"2027-01-12","rulebook":"usual"}`,
  )
  arrival = entry("arrival", hour: 17).put("members", everyone).finish()
  put(clerk, "/meetings/full/entries/1", arrival)
  post(clerk, "/closed-sessions/pay/entries", arrival)
  post(
    clerk,
    "/closed-sessions/pay/entries",
    entry("departure", hour: 18).put("members", everyone).finish(),
  )

  session = clerk.request("/closed-sessions/pay", web.Request { max_body: 200_000_000 })
  found = json.parse(session.body).root().at("warnings").items().count()
  if found != (vote_count - 1) * (council_size - 2) { panic("there are {found} warnings") }
}

// One consent vote of the whole council, on as many motions as a meeting has room for.
fn check_calendar(clerk: web.Client) {
  post(clerk, "/meetings", `{"id":"long","title":"Long","date":"2027-01-12","rulebook":"usual"}`)
  everyone = List.filled_by(council_size, member_id)
  motions = List.filled_by(vote_count, number => "m{number}")
  for motion in motions {
    moved = entry("motion").put("motion", motion).put("title", "t").put("majority", "simple")
    post(clerk, "/meetings/long/entries", moved.finish())
  }

  arrival = entry("arrival").put("members", everyone).finish()
  post(clerk, "/meetings/long/entries", arrival)
  vote = entry("vote").put("motions", motions).put("method", "consent").put("declared", "carried")
  post(clerk, "/meetings/long/entries", vote.put("yes", everyone[1..]).finish())
  post(clerk, "/meetings/long/entries", arrival)
  refusal =
    clerk.send("/meetings/long/entries", web.Request { method: "POST", body: :json(arrival) })
  if refusal.status() != 409 { panic("a vote didn't count once for each of its motions") }

  check_count(clerk, "/meetings/long", vote_count, it => it.at("votes").items().count())
  check_count(
    clerk,
    "/participation",
    vote_count,
    it => it.at("members").item(0).at("presumed").at("yes").int(),
  )
}

// The early votes need this member for their quorum. Finding that replays the full meeting twice.
fn check_recount(clerk: web.Client) {
  no_terms = web.Request { method: "PUT", body: :json(`{"name":"Gone","terms":[]}`) }
  refusal = clerk.send("/members/{member_id(0)}", no_terms)
  if refusal.status() != 409 { panic("a full meeting's outcomes weren't checked") }
}

fn main() {
  var server = start()
  (public, clerk) = built.clients()
  fill(clerk)

  one_more = entry("departure").put("members", [member_id(0)]).finish()
  refusal = clerk.send(entries, web.Request { method: "POST", body: :json(one_more) })
  if refusal.status() != 409 { panic("a full meeting didn't refuse another entry") }

  // It's all really on the disk.
  _ = exec.stop(server, :kill, 0s)
  server = start()
  check_count(
    public,
    "/meetings/full",
    998,
    it => it.at("votes").item(0).at("tally").at("absent").int(),
  )
  check_count(public, entries, 2_000, it => it.at("entries").item(1_999).at("number").int())
  check_count(public, "/meetings/full/votes/m999", 501, it => it.at("tally").at("yes").int())
  check_count(
    public,
    "/meetings/full/floor?at=2027-01-12T20:00:00Z",
    council_size,
    it => it.at("quorum").at("counted").int(),
  )
  check_count(
    public,
    "/participation",
    vote_count,
    it => it.at("members").item(0).at("votes").at("yes").int(),
  )
  check_count(public, "/agreement", 499_500, it => it.at("matching_pairs").int())
  check_count(
    public,
    "/decisive-votes",
    499,
    it => it.at("meetings").item(0).at("votes").item(998).at("tally").at("no").int(),
  )

  // The last member is the slowest to find in each roll, and only came for the last vote.
  last = member_id(council_size - 1)
  check_count(
    public,
    "/voting-record?member={last}",
    vote_count,
    it => it.at("meetings").item(0).at("votes").items().count(),
  )
  check_count(
    public,
    "/voting-record?member={last}&position=no",
    1,
    it => it.at("meetings").item(0).at("votes").items().count(),
  )

  check_recount(clerk)
  check_warnings(clerk)

  // The floor at the last vote is only there if the entries have moved.
  put(
    clerk,
    "/meetings/full",
    `{"title":"Full","date":"2026-01-12","rulebook":"usual","move_entries":true}`,
  )
  check_count(
    public,
    "/meetings/full/floor?at=2026-01-12T19:00:00Z&motion=m999",
    council_size,
    it => it.at("quorum").at("counted").int(),
  )

  check_calendar(clerk)

  if exec.stop(server, :term, 10s) is not :exited(0) { panic("the server didn't stop cleanly") }
}
