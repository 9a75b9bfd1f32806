// Reads the server's replies into forms that are short enough to compare.
import server/scenarios { Reply, TestClient, anonymous }
import ./requests { jan }

// A line for each result. Its tally is yes, no, abstaining, recused and absent.
pub fn results(reader: TestClient, path: Str = jan) -> List<Text> {
  meeting = reader.get(path)
  List.filled_by(meeting.int_at("votes.size"), place => {
    vote = "votes.{place}"
    columns = ["yes", "no", "abstaining", "recused", "absent"]
    tally = columns.map(column => "{meeting.int_at("{vote}.tally.{column}")}").join(",")
    (motion, outcome) = (meeting.text_at("{vote}.motion"), meeting.text_at("{vote}.outcome"))
    (flags, decisive) = (meeting.json_at("{vote}.flags"), meeting.json_at("{vote}.decisive"))
    presumed = meeting.int_at("{vote}.presumed")
    "{motion} {outcome} {tally} presumed:{presumed} flags:{flags} decisive:{decisive}".replace(
      "\"",
      "",
    )
  })
}

// Each result's motion, outcome and tally.
pub fn outcomes(reader: TestClient, path: Str = jan) -> List<Text> {
  results(reader, path).map(line => copy line.cut_text(" presumed:").0)
}

pub fn all_three(outcome: Str) -> List<Text> {
  ["park", "road", "pool"].map(id => "{id} {outcome}")
}

pub fn voting_record(query: Str) -> Reply { anonymous().get("/voting-record?{query}") }

// A line for each meeting, with the member's position in each of its votes.
pub fn positions(page: Reply) -> List<Text> {
  List.filled_by(page.int_at("meetings.size"), place => {
    votes = List.filled_by(page.int_at("meetings.{place}.votes.size"), index => {
      vote = "meetings.{place}.votes.{index}"
      "{page.text_at("{vote}.motion")} {page.text_at("{vote}.position")}"
    })

    "{page.text_at("meetings.{place}.id")}: {votes.join(", ")}"
  })
}

pub fn warnings_of_c(clerk: TestClient) -> Text {
  clerk.get("/closed-sessions/c").json_at("warnings")
}

pub fn is_bad_field(reply: Reply, field: Str) -> Bool {
  reply.status() == 400 and reply.contains("\"field\":\"{field}\"")
}

pub const meeting_pages = ["", "/entries", "/votes/a", "/floor?at=2027-01-05T19:05:00Z"]

pub fn public_pages() -> List<Text> {
  lists = ["/members", "/rulebooks", "/meetings", "/participation", "/decisive-votes", "/agreement"]
  paths = lists.map(path => copy path)
    + meeting_pages.map(page => "/meetings/first{page}")
    + ["ann", "eve"].map(member => "/voting-record?member={member}")
  paths.map(path => anonymous().get(path).body)
}
