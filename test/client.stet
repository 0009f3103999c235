// How the scripts start the built server, and call it.
import exec
import json { Json }
import settings
import web

pub data Link is Json { name: Text, path: Text }
pub data Step is Json { from: Text, to: Text }
data Joined is Json { token: Text }
pub data Made is Json { id: Text }
pub data Preview is Json { digest: Text, broken: Int }

pub fn start() -> exec.Child {
  program = settings.program("PROGRAM") else panic("PROGRAM isn't set")
  options = exec.Start { output: :pipe, overrides: exec.any_environment() }
  :started(server) = exec.start(program, options) else panic("the server didn't start")
  if Exec.stream(server, :output)?.next() is none { panic("the server didn't start") }
  server
}

pub fn stop(server: exec.Child) {
  if exec.stop(server, :term, 30s) is not :exited(0) { panic("the server didn't stop cleanly") }
}

pub fn timed<T, E>(what: Literal, work: fn() -> T fails E) -> T {
  began = Clock.monotonic()
  answer = work()
  Console.print("{what}: {(Clock.monotonic() - began).ms()} ms")
  answer
}

pub fn sign_up() -> web.Client {
  url = settings.url("URL") else panic("URL isn't set")
  var client = web.Client { site: web.site(url), timeout: 120s }
  token = client.post_json<Joined>("/join", `{"name":"lia","password":"a long password"}`).token
  client.auth = web.bearer_from_secret(copy token, url)
  client
}

pub fn new_project(api: web.Client) -> Text {
  api.post_json<Made>("/projects", `{"name":"Ipê"}`).id
}

pub fn send_content(api: web.Client, project: Str, bytes: [u8]) -> Text {
  reply = api.post("/projects/{project}/contents", :bytes("application/octet-stream", bytes))
  json.decode<Made>(reply.body).id
}

pub fn upload(api: web.Client, project: Str, path: Str, links: List<Link>) -> Text {
  body = json.object()
    .put("path", path)
    .put("content", send_content(api, project, path))
    .put("links", links)
  api.post_json<Made>("/projects/{project}/files", body.finish()).id
}

// Tries a move, proposes it, previews it and approves it. Returns how many links it harmed.
pub fn make_move(
  api: web.Client,
  project: Str,
  steps: List<Step>,
  search_folders: List<Text>,
) -> Int {
  body = json.object().put("steps", steps).put("search_folders", search_folders).finish()
  tried = timed("try", () => api.request("/projects/{project}/previews?limit=10000", web.Request {
    method: "POST",
    body: :json(body),
    max_body: 256 << 20,
  }))

  id = timed("propose", () => api.post_json<Made>("/projects/{project}/moves", body).id)
  reply = timed(
    "preview",
    () => api.request("/projects/{project}/proposals/{id}/preview?limit=10000", web.Request {
      max_body: 256 << 20,
    }),
  )
  if reply.body != tried.body { panic("the two previews differ") }
  preview = json.decode<Preview>(reply.body)
  approval = json.object().put("digest", preview.digest).finish()
  _ = timed(
    "approve",
    () => api.post_json<Made>("/projects/{project}/proposals/{id}/approve", approval),
  )
  preview.broken
}
