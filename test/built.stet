// Starts and calls the built server. A script starts in an empty folder, with the program's path in
// PROGRAM, a free port in PORT, and its address in URL.
import exec
import json { Json }
import settings
import web

data Session is Json { token: Text }

// Starts the server, and waits until it says that it's ready.
pub fn start() -> exec.Child {
  program = settings.program("PROGRAM") else panic("PROGRAM isn't set")
  options = exec.Start {
    output: :pipe,
    error: :inherit,
    overrides: exec.any_environment(),
    settings: [
      exec.EnvVar { name: "HEAD_CLERK_NAME", value: "head" },
      exec.EnvVar { name: "HEAD_CLERK_PASSWORD", value: "a long password" },
    ],
  }

  :started(server) = exec.start(program, options) else panic("the server didn't start")
  if Exec.stream(server, :output)?.next() is none { panic("the server didn't start") }
  server
}

// A stranger, and the head clerk.
pub fn clients() -> (web.Client, web.Client) {
  url = settings.url("URL") else panic("URL isn't set")
  public = web.Client { site: web.site(url) }
  var clerk = copy public
  token = public.post_json<Session>("/login", `{"name":"head","password":"a long password"}`).token
  clerk.auth = web.bearer_from_secret(copy token, url)
  (public, clerk)
}

pub fn stop(take server: exec.Child) {
  if exec.stop(server, :term, 10s) is not :exited(0) { panic("the server didn't stop cleanly") }
}

pub fn post(api: web.Client, path: Url, take body: json.Writer) {
  _ = api.post_json<json.Tree>(path, body.finish())
}

pub fn put(api: web.Client, path: Url, take body: json.Writer) {
  _ = api.request(path, web.Request { method: "PUT", body: :json(body.finish()) })
}

// Checks that the write gets a 409, and returns that reply's JSON.
pub fn refusal(api: web.Client, method: Str, path: Url, take body: json.Writer) -> json.Doc {
  :response(reply) = api.send(path, web.Request { method, body: :json(body.finish()) })
    else blame(method, path, "got no reply")
  if reply.status != 409 { blame(method, path, "got {reply.status}, and not 409") }
  json.parse(reply.body)
}

// Fails the script. The route is printed first, since a panic wouldn't show a Url.
pub fn blame(method: Str, path: Url, fault: Str) -> never {
  Console.print("{method} {Str(path)} {fault}")
  panic("a route gave the wrong answer")
}
