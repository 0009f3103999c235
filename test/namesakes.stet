// Runs the built server on the most work that bare links can make: 50,000 of them lose their file,
// in the last of 20 search folders, when it takes the name that all the other floors have.
import json { Json }
import tasks
import web
import ./client { Link, Step, make_move, timed, upload }

data Suggestion is Json { suggested: Text }
data Preview is Json { links: List<Suggestion> }
data Repairs is Json { repairs: List<Suggestion> }

fn deep(top: Str) -> Text { top + "/Fundação0".repeat(30) }

fn check(suggestions: [Suggestion], wanted: Str) {
  if suggestions.count(it => it.suggested == wanted) != 1_000 { panic("a suggestion is wrong") }
}

fn check_suggestions(api: web.Client, project: Str, held: Str, wanted: Str) {
  listed = timed("repairs", () => api.get_json<Repairs>("/projects/{project}/repairs?limit=1000"))
  check(listed.repairs, wanted)
  preview = timed(
    "held preview",
    () => api.get_json<Preview>("/projects/{project}/proposals/{held}/preview"),
  )
  check(preview.links, wanted)
}

fn main() {
  server = client.start()
  api = client.sign_up()
  project = client.new_project(api)
  folders = List.filled_by(20, i => deep("s{i}"))
  (from, to) = ("{folders[19]}/térreo.dwg", "{folders[19]}/piso.dwg")
  _ = make_move(api, project, [], folders)
  _ = upload(api, project, from, [])
  _ = tasks.map_index(9_898, 8, i => upload(api, project, "{deep("{i}")}/piso.dwg", []))
  links = List.filled_by(500, i => Link { name: "{i}", path: "térreo.dwg" })
  _ = tasks.map_index(100, 4, i => upload(api, project, "{deep("f")}/{i}.dwg", links))

  if make_move(api, project, [Step { from, to }], folders) != 50_000 {
    panic("the preview missed some links")
  }

  held = timed("held", () => upload(api, project, from, []))
  check_suggestions(api, project, held, "piso.dwg")

  // The project's last file gets in the way.
  _ = upload(api, project, "{folders[18]}/piso.dwg", [])
  check_suggestions(api, project, held, "../".repeat(31) + to)
  client.stop(server)
}
