// Runs the built server on the largest project that the quotas allow: 10,000 files with the longest
// and deepest paths, and 50,000 links, every one of which a single move breaks. That move also
// saves the files that the 50,000 links of the held files belong to.
import exec
import json { Json }
import tasks
import web
import ./client { Link, Made, Preview, Step, make_move, send_content, timed, upload }

const floor_count = 9_899
const sheet_count = 100
const links_per_sheet = 500

data Repair is Json { drawing: Made, link: Text, suggested: Text }
data Repairs is Json { repairs: List<Repair> }
data Revised is Json { open_repairs: List<Text> }

// How the project's paths are spelled. Each should come to nearly 400 bytes.
pub data Names { folder: Text, file: Text }

fn Names.deep(self, top: Str) -> Text { top + "/{@folder}".repeat(30) }

fn Names.path(self, top: Str, i: Int) -> Text { "{@deep(top)}/{i.zero_pad(4)}{@file}" }

// A sheet's links to floors in the folder `top`. Every other one is written with backslashes.
fn Names.links(self, top: Str, sheet: Int) -> List<Link> {
  List.filled_by(links_per_sheet, i => {
    path = "../".repeat(31) + @path(top, (sheet * links_per_sheet + i) % floor_count)
    Link {
      name: "{i}".pad_start(255, 'x'),
      path: if i % 2 == 0 { path } else { path.replace("/", `\`) },
    }
  })
}

// Its first link finds lib/selo.dwg through a search folder, so a namesake beside it is held.
fn upload_sheet(api: web.Client, project: Str, names: Names, sheet: Int) -> Text {
  var links = names.links("a", sheet)
  links[0].path = "selo.dwg"
  upload(api, project, names.path("f", sheet), links)
}

// Each spelling gets a project of its own.
pub fn run(spellings: [Names]) {
  var server = client.start()
  api = client.sign_up()
  for names in spellings { fill_and_move(edit server, api, names) }
  client.stop(server)
}

fn fill_and_move(edit server: exec.Child, api: web.Client, names: Names) {
  project = client.new_project(api)
  _ = make_move(api, project, [], ["lib"])
  _ = upload(api, project, "lib/selo.dwg", [])
  _ = timed(
    "floors",
    () => tasks.map_index(floor_count, 8, i => upload(api, project, names.path("a", i), [])),
  )
  _ = timed(
    "sheets",
    () => tasks.map_index(sheet_count, 4, i => upload_sheet(api, project, names, i)),
  )

  held = timed("held", () => tasks.map_index(sheet_count, 4, i => {
    upload(api, project, "{names.deep("f")}/selo.dwg", names.links("a", i))
  }))

  search_folders = List.filled_by(20, i => "{names.deep("a")}/{i}")
  steps = [Step { from: "a", to: "b" }, Step { from: "f", to: "g" }]
  harmed = make_move(api, project, steps, search_folders)
  if harmed != sheet_count * links_per_sheet { panic("the preview missed some links") }

  // The repairs are really on the disk.
  _ = exec.stop(server, :kill, 0s)
  server = timed("restart", () => client.start())
  repairs = timed(
    "repairs",
    () => api.get_json<Repairs>("/projects/{project}/repairs?mine=true&limit=1000").repairs,
  )
  sheet = repairs[0].drawing.id
  links = repairs
    .filter(it => it.drawing.id == sheet)
    .map(it => Link { name: it.link, path: it.suggested })
  content = timed("64 MiB", () => send_content(api, project, List.filled(64 << 20, u8(7))))
  body = json.object().put("replaces", 1).put("content", content).put("links", links).finish()
  reply = timed("revise", () => api.request("/projects/{project}/files/{sheet}", web.Request {
    method: "PUT",
    body: :json(body),
  }))

  if not json.decode<Revised>(reply.body).open_repairs.is_empty() {
    panic("a repair is still open")
  }

  // Its first revision's links all come back broken.
  restored = timed(
    "restore",
    () => api.post_json<Revised>(
      "/projects/{project}/files/{sheet}/restore",
      `{"replaces":2,"revision":1}`,
    ),
  )
  if restored.open_repairs.size != links_per_sheet { panic("an old link has no repair") }
  _ = timed("show", () => api.get("/projects/{project}/files/{sheet}/revisions/1"))
  _ = timed(
    "discard",
    () => api.request("/projects/{project}/files/{sheet}/revisions/2/content", web.Request {
      method: "DELETE",
    }),
  )

  // The held links still belong to the floors, wherever those go.
  _ = make_move(api, project, [Step { from: "b", to: "c" }], [])
  preview = api.get_json<Preview>("/projects/{project}/proposals/{held[0]}/preview?limit=1")
  if preview.broken != links_per_sheet { panic("a held file's preview missed some links") }
}

fn main() {
  run([Names { folder: "Fundação0", file: " Pavimento térreo do bloco.dwg" }])
}
