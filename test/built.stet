// Starts and calls the built server. A script starts in an empty folder, with the program's path in
// PROGRAM, a free port in PORT, and its address in URL.
import exec
import json { Json }
import settings
import web

data Session is Json { token: Text }

// Starts the server, and waits until it says that it's ready.
pub fn start() -> exec.Child {
  program = settings.program("PROGRAM") else panic("PROGRAM isn't set")
  options = exec.Start {
    output: :pipe,
    error: :inherit,
    overrides: exec.any_environment(),
    settings: [
      exec.EnvVar { name: "HEAD_CLERK_NAME", value: "head" },
      exec.EnvVar { name: "HEAD_CLERK_PASSWORD", value: "a long password" },
    ],
  }

  :started(server) = exec.start(program, options) else panic("the server didn't start")
  if Exec.stream(server, :output)?.next() is none { panic("the server didn't start") }
  server
}

// A stranger, and the head clerk.
pub fn clients() -> (web.Client, web.Client) {
  url = settings.url("URL") else panic("URL isn't set")
  public = web.Client { site: web.site(url) }
  var clerk = copy public
  token = public.post_json<Session>("/login", `{"name":"head","password":"a long password"}`).token
  clerk.auth = web.bearer_from_secret(copy token, url)
  (public, clerk)
}

pub fn post(api: web.Client, path: Url, body: json.Whole) {
  _ = api.post_json<json.Tree>(path, body)
}

pub fn put(api: web.Client, path: Url, body: json.Whole) {
  _ = api.request(path, web.Request { method: "PUT", body: :json(body) })
}
