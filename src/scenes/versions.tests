// Versions, and writes that give one in If-Match.
import json
import random
import tasks
import server/scenarios { Reply, TestClient, anonymous, kill, start }
import ../draws
import ../samples { arrive, at, calendar, jan_5 }
import ./records { record_stepping_out, set_up_council }
import ./requests {
  add_clerk, add_entries, add_rulebook, correct_meeting, jan, jan_entries, log_in, meeting_details,
  member_details, move_to, put_entry, record, with_server,
}

with scenarios

fn from_version(clerk: TestClient, version: Str) -> TestClient {
  clerk.with_header("if-match", "\"{version}\"")
}

fn correct_calendar(clerk: TestClient, path: Str, abstaining: Str = "") -> Reply {
  put_entry(clerk, path, 7, calendar(at(19, 30), "park road pool", abstaining))
}

test "a correction or a strike from an older copy of an entry changes nothing" {
  path = each(jan, "/closed-sessions/jan")
  with_server(() => {
    clerk = record_stepping_out(path)
    (list, vote) = ("{path}/entries", "{path}/entries/7")
    stale = from_version(clerk, clerk.get(list).text_at("entries.6.version"))
    retrying = stale.with_header("idempotency-key", "once")
    for _ in 0..2 {
      expect correct_calendar(retrying, path, abstaining: "cy").status() == 204
    }

    expect correct_calendar(stale, path).status() == 412
    expect stale.delete(vote).status() == 412
    expect clerk.get(list).json_at("entries.6.entry.abstaining") == `["cy"]`

    current = from_version(clerk, clerk.get(list).text_at("entries.6.version"))
    add_entries(clerk, path, [arrive(at(19, 50), "ann")])
    kill()
    start([])
    expect correct_calendar(current, path, abstaining: "bo").status() == 204
    expect correct_calendar(clerk, path).status() == 204
  })
}

test "a correction from an older copy of a member changes nothing" {
  with_server(() => {
    clerk = record_stepping_out()
    writer = from_version(clerk, anonymous().get("/members").text_at("members.0.version"))
    for (name, status) in [("Ann", 204), ("Anne", 412)] {
      expect writer.put("/members/ann", member_details(name).finish()).status() == status
    }

    expect anonymous().get("/members").text_at("members.0.name") == "Ann"
  })
}

test "a meeting's version covers its own details, and not its entries" {
  path = each(jan, "/closed-sessions/jan")
  with_server(() => {
    clerk = record_stepping_out(path)
    writer = from_version(clerk, clerk.get(path).text_at("version"))
    add_entries(clerk, path, [arrive(at(19, 50), "ann")])
    expect correct_meeting(writer, path, "First").status() == 204
    expect correct_meeting(writer, path, "Second").status() == 412
    expect clerk.get(path).text_at("title") == "First"
  })
}

test "an old version doesn't remove a meeting, or reach one that has taken its id" {
  list = each("/meetings", "/closed-sessions")
  with_server(() => {
    clerk = set_up_council()
    path = "{list}/jan"
    record(clerk, path, [])
    writer = from_version(clerk, clerk.get(path).text_at("version"))
    expect writer.delete(path).status() == 204
    expect writer.delete(path).status() == 412

    record(clerk, path, [], "2027-01-06")
    expect writer.delete(path).status() == 412
    expect clerk.get(path).status() == 200
  })
}

test "an If-Match that can't be read isn't ignored, and no other condition is read" {
  with_server(() => {
    clerk = record_stepping_out()
    (vote, version) = ("{jan_entries}/7", clerk.get(jan_entries).text_at("entries.6.version"))
    for value in [" ", "{version}", "\"\"", "W/\"{version}\""] {
      expect clerk.with_header("if-match", value).delete(vote).status() == 412
    }

    expect correct_calendar(clerk.with_header("if-none-match", "*"), jan).status() == 204
    expect clerk.with_header("if-match", "*").delete(vote).status() == 204
  })
}

// The meeting's version, and then those of its seven entries.
fn versions_of_jan() -> List<Text> {
  entries = anonymous().get(jan_entries)
  [anonymous().get(jan).text_at("version")]
    + List.filled_by(7, i => entries.text_at("entries.{i}.version"))
}

// The version is written out, since clerks may hold it from an earlier build.
test "a move changes every version, and moving back restores them" {
  with_server(() => {
    clerk = record_stepping_out()
    first = versions_of_jan()
    expect first[7] == "7b77696b692770f6764695c20a99793e"
    holder = from_version(clerk, first[7])

    expect move_to(clerk, jan, "2027-01-12", "Meeting jan").status() == 204
    expect not versions_of_jan().any(version => first.has(version))
    expect holder.delete("{jan_entries}/7").status() == 412

    expect move_to(clerk, jan, jan_5, "Meeting jan").status() == 204
    expect versions_of_jan() == first
    expect holder.delete("{jan_entries}/7").status() == 204

    expect holder.put("/members/zed", member_details("Zed").finish()).status() == 412
    expect clerk.put("/members/zed", member_details("Zed").finish()).status() == 404
  })
}

// Something that a clerk can correct. It's shown at `page`, in those `fields`, and `bodies` are
// corrections of it.
data Subject { path: Text, page: Text, version: Text, fields: List<Text>, bodies: List<Text> }

fn subjects() -> List<Subject> {
  member = member_details("Ann").finish()
  meeting = meeting_details().put("move_entries", true).finish()
  var all: List<Subject> = [
    Subject {
      path: "/members/ann",
      page: "/members",
      version: "members.0.version",
      fields: ["members.0.name", "members.0.terms"],
      bodies: [member, member.replace("Ann", "Anne"), member.replace("00Z", "00.000001Z")],
    },
  ]

  for path in [jan, "/closed-sessions/jan"] {
    changes = [("January", "Renamed"), ("01-05", "01-06"), ("usual", "other")]
    all.push(Subject {
      path,
      page: path,
      version: "version",
      fields: ["title", "date", "rulebook"],
      bodies: [copy meeting] + changes.map(((was, now)) => meeting.replace(was, now)),
    })

    all.push(Subject {
      path: "{path}/entries/1",
      page: "{path}/entries",
      version: "entries.0.version",
      fields: ["entries.0.entry"],
      bodies: [arrive(at(19, 0), "ann"), arrive(at(19, 0), "bo"), arrive(at(19, 1), "ann")].map(
        it => json.encode(it)
      ),
    })
  }

  all
}

// A subject's version, and what it said then.
fn Subject.read(self, clerk: TestClient) -> (Text, List<Text>) {
  page = clerk.get(@page)
  (page.text_at(@version), @fields.map(field => page.json_at(field)))
}

fn record_subjects() -> TestClient {
  clerk = set_up_council()
  expect add_rulebook(clerk, "other").status() == 201
  for path in [jan, "/closed-sessions/jan"] { record(clerk, path, [arrive(at(19, 0), "ann")]) }

  clerk
}

// Whether a copy is stale is judged by what it said, and not by its version.
test "no write from a stale copy changes anything, and none from a fresh one is held back" (
  seed: u64,
) {
  set_time_limit(120s)
  with_server(() => {
    (clerk, all) = (record_subjects(), subjects())
    var rng = random.new(seed), copies = all.map(_ => List<(Text, List<Text>)>())
    for _ in 0..30 {
      place = rng.below(all.size)
      subject = all[place]
      (version, contents) = subject.read(clerk)
      copies[place].push((version, contents))
      (held_version, held) = draws.one_of(edit rng, copies[place])
      expect (held_version == version) == (held == contents)

      writer = from_version(clerk, held_version)
      body = draws.one_of(edit rng, subject.bodies)
      if held == contents {
        expect writer.put(subject.path, body).status() == 204
        continue
      }

      before = all.map(it => it.read(clerk))
      expect writer.put(subject.path, body).status() == 412
      if subject.page != "/members" { expect writer.delete(subject.path).status() == 412 }
      expect all.map(it => it.read(clerk)) == before
    }
  })
}

test "when two clerks correct one version at once, just one of them is kept" {
  subject = subjects()[each(0..5)]
  with_server(() => {
    head = record_subjects()
    _ = add_clerk(head, "deputy")
    writers = [head, log_in("deputy")].map(it => from_version(it, subject.read(it).0))
    statuses = simulate(only: [], () => tasks.map_index(2, i => {
      writers[i].put(subject.path, subject.bodies[i + 1]).status()
    }))

    expect statuses.sorted() == [204, 412]
  })
}
