// Gives a drawing 1,000 revisions of 500 links, with no text used twice, and checks that the built
// server still answers within a second.
import json { Json }
import web
import ./client { Link, send_content, upload }

const revision_count = 1_000

data Revision is Json { revision: Int }
data Revisions is Json { revisions: List<Revision> }

fn links(revision: Int) -> List<Link> {
  List.filled_by(500, i => Link { name: "{i}", path: "{revision}-{i}.dwg" })
}

fn within_a_second<T, E>(what: Literal, work: fn() -> T fails E) -> T {
  began = Clock.monotonic()
  answer = client.timed(what, work)
  if Clock.monotonic() - began > 1s { panic("that took over a second") }
  answer
}

fn revise(api: web.Client, project: Str, sheet: Str, revision: Int) -> Revision {
  body = json.object()
    .put("replaces", revision - 1)
    .put("content", send_content(api, project, "{revision}"))
    .put("links", links(revision))
  reply = api.request("/projects/{project}/files/{sheet}", web.Request {
    method: "PUT",
    body: :json(body.finish()),
  })

  json.decode<Revision>(reply.body)
}

fn main() {
  server = client.start()
  api = client.sign_up()
  project = client.new_project(api)
  sheet = upload(api, project, "folhas/01.dwg", links(1))
  for revision in 2..revision_count { _ = revise(api, project, sheet, revision) }
  _ = within_a_second("last upload", () => revise(api, project, sheet, revision_count))

  body = json.object().put("replaces", revision_count).put("revision", 2).finish()
  restored = within_a_second(
    "restore",
    () => api.post_json<Revision>("/projects/{project}/files/{sheet}/restore", body),
  )
  page = within_a_second(
    "history",
    () => api.get_json<Revisions>("/projects/{project}/files/{sheet}/revisions?limit=1000"),
  )
  if page.revisions.size != 1_000 or page.revisions[0] != restored { panic("the history is wrong") }
  client.stop(server)
}
