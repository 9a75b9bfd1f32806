// The clerks' accounts, and the head clerk whom the settings name.
import random
import server/scenarios { TestClient, anonymous, as_user, start }
import ../draws
import ./requests { add_clerk, add_member, log_in, with_server }

with scenarios

test "only the head clerk adds and removes clerks, and a removed clerk is shut out" {
  with_server(() => {
    head = log_in("head")
    id = add_clerk(head, "deputy").text_at("id")
    deputy = log_in("deputy")
    expect add_member(deputy, "ann").status() == 201
    expect add_clerk(anonymous(), "friend").status() == 401
    expect add_clerk(deputy, "friend").status() == 403
    expect deputy.delete("/clerks/{id}").status() == 403

    accounts = deputy.get("/clerks")
    expect accounts.int_at("clerks.size") == 2
    for place in 0..2 {
      is_head = accounts.json_at("clerks.{place}.is_head") == "true"
      removal = head.delete("/clerks/{accounts.text_at("clerks.{place}.id")}")
      expect removal.status() == if is_head { 403 } else { 204 }
    }

    expect add_member(deputy, "bo").status() == 401
  })
}

// Restarts the server with a new name for the head clerk, and signs them in.
fn appoint_head(name: Str) -> TestClient {
  start(["HEAD_CLERK_NAME={name}", "HEAD_CLERK_PASSWORD={name} password"])
  log_in(name)
}

fn account_path(clerk: TestClient, name: Str) -> Text {
  accounts = clerk.get("/clerks")
  for place in 0..accounts.int_at("clerks.size") {
    if accounts.text_at("clerks.{place}.name") == name {
      return "/clerks/{accounts.text_at("clerks.{place}.id")}"
    }
  }

  panic("the clerk has an account")
}

test "a head clerk who has left can be shut out of closed sessions" {
  with_server(() => {
    former = log_in("head")
    successor = appoint_head("successor")
    expect successor.delete(account_path(successor, "head")).status() == 204
    expect former.get("/closed-sessions").status() == 401
  })
}

// Restarts the server with that name for the head clerk.
fn is_warned_of(name: Str) -> Bool {
  since = scenarios.checkpoint()
  start(["HEAD_CLERK_NAME={name}", "HEAD_CLERK_PASSWORD={name} password"])
  since.was_logged("no working admin has the admin's name")
}

test "a restart warns of a used name, unless it's the current head clerk's" {
  with_server(() => {
    expect add_clerk(log_in("head"), "pat").status() == 201
    expect not is_warned_of("head") and not is_warned_of("HEAD")
    expect is_warned_of("pat")
    expect add_clerk(log_in("pat"), "friend").status() == 403

    expect not is_warned_of("chief")
    expect add_clerk(log_in("chief"), "friend").status() == 201
    expect not is_warned_of("chief")
    expect is_warned_of("head")
  })
}

test "a removed ordinary clerk's name counts as new, and gives them nothing back" {
  with_server(() => {
    head = log_in("head")
    _ = add_clerk(head, "pat")
    former = log_in("pat")
    expect head.delete(account_path(head, "pat")).status() == 204

    start(["HEAD_CLERK_NAME=pat", "HEAD_CLERK_PASSWORD=another password"])
    expect former.get("/clerks").status() == 401
    expect anonymous().post("/login", "name=pat&password=pat+password", :form).status() == 401
    expect head.get("/clerks").json_at("clerks.1.is_head") == "true"
  })
}

type Staffing = new_head | new_deputy | restart | restart_with_first_name
type Staffings = List<Staffing> where it.size <= 5

test "the latest head clerk can shut out everyone else, and nobody can remove them" (
  steps: Staffings,
) {
  with_server(() => {
    var head: Text = "head", others = List<Text>()
    for place, step in steps {
      name = "clerk{place}"
      match step {
        :new_head => {
          _ = appoint_head(name)
          others.push(replace(edit head, name))
        }
        :new_deputy => {
          expect add_clerk(log_in(head), name).status() == 201
          others.push(name)
        }
        :restart => start([])
        :restart_with_first_name => _ = appoint_head("head")
      }
    }

    latest = log_in(head)
    for name in others {
      other = log_in(name)
      expect other.delete(account_path(other, head)).status() == 403
      expect latest.delete(account_path(latest, name)).status() == 204
      expect other.get("/closed-sessions").status() == 401
    }

    // The settings don't bring back a head clerk who was removed.
    start(["HEAD_CLERK_NAME=head", "HEAD_CLERK_PASSWORD=head password"])
    expect latest.get("/clerks").int_at("clerks.size") == 1
  })
}

test "whoever has come and gone, just the current head's name and new ones start with no warning" (
  seed: u64,
) {
  set_time_limit(120s)
  with_server(() => {
    var rng = random.new(seed), head: Text = "head", used: List<Text> = ["head"]
    var deputies = List<Text>()
    for place in 0..6 {
      name = "clerk{place}{draws.one_of(edit rng, ["", "@example.com"])}"
      match rng.below(3) {
        0 => {
          expect not is_warned_of(name)
          head = name
          used.push(name)
        }
        1 => {
          expect add_clerk(log_in(head), name).status() == 201
          used.push(name)
          deputies.push(name)
        }
        else => {
          (client, other) = (log_in(head), draws.one_of(edit rng, used))
          if other != head and client.get("/clerks").contains("\"{other}\"") {
            expect client.delete(account_path(client, other)).status() == 204
            if deputies.has(other) { used.retain(it => it != other) }
          }
        }
      }

      reader = log_in(head)
      before = reader.get("/clerks").body
      again = draws.one_of(edit rng, used)
      expect is_warned_of(again) == (again != head)
      expect reader.get("/clerks").body == before
    }
  })
}

test "a new password ends the old sessions, and so does logging out" {
  with_server(() => {
    first = log_in("head")
    change = `{"old_password":"head password","new_password":"another password"}`
    second = as_user("head").with_login(first.post("/password", change))
    expect first.get("/clerks").status() == 401
    expect second.post("/logout", "").status() == 204
    expect second.get("/clerks").status() == 401
    expect anonymous().post("/login", "name=head&password=another+password", :form).status() == 200
  })
}
