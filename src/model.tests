// Runs generated uploads, moves and repairs on the real server and on a plain model, and compares
// them after each one. The model is written from SPEC.md and NOTES.md, and calls none of the code.
import server/scenarios { Reply }
import ./scenes {
  Office, look_and_approve, move_body, open_office, upload, upload_revision, with_server,
}

type Links = List<(Text, Text)>
data Drawing { path: Text, links: Links, revision: Int = 1 }

// A repair is a drawing's id and a link's name, and the id of the file that it should reach.
data Model {
  files: Map<Text, Drawing> = Map(),
  search: List<Text> = [],
  repairs: Map<(Text, Text), Text> = Map(),
}

fn Model.file_at(self, path: Str) -> Text? {
  for id, file in @files {
    if file.path == path { return id }
  }

  none
}

fn walk(drawing_path: Str, link: Str) -> Text? {
  var names = drawing_path.split('/').list()
  _ = names.pop()
  for step in link.split('/') {
    if step == ".." { _ = try names.pop() } else { names.push(step) }
  }

  names.join("/")
}

fn Model.reached(self, drawing: Str, link: Str) -> Text? {
  if walk(@files[drawing].path, link) is some(path) and @file_at(path) is some(id) { return id }
  @search
    .filter_map(folder => @file_at("{folder}/{try link.split('/').last()}"))
    .first()
    .map(id => copy id)
}

// The links that belong to a file, and that in `next` would newly reach another or none.
fn Model.harmed_by(self, next: Model) -> Map<(Text, Text), Text> {
  var harmed = Map<(Text, Text), Text>()
  for id, file in @files {
    for (name, link) in file.links {
      (was, now) = (@reached(id, link), next.reached(id, link))
      owner = @repairs.get((id, name)) else was else continue
      if now != was and now != owner { harmed[(id, name)] = owner }
    }
  }

  harmed
}

// So few names make links collide often.
const places: List<Text> = ["x", "y", "a/x", "a/y", "b/x", "b/y", "a/c/x", "a/c/y"]
const folders: List<Text> = ["a", "b", "a/c"]
const link_paths: List<Text> = ["x", "y", "../x", "a/y", "../a/x", "../b/y", "c/x", "../../b/x"]

type Pick = Int where 0 <= it < 8
type Folder = Int where 0 <= it < 3

type Action =
  | add(Pick, Pick, Pick)
  | revise(Pick, Pick, Pick)
  | move_file(Pick, Pick)
  | swap_files(Pick, Pick)
  | move_folder(Folder, Folder)
  | search(Folder, Folder)
  | apply_repairs(Pick)

type Actions = List<Action> where it.size <= 10

fn two_links(first: Pick, second: Pick) -> Links {
  [("one", link_paths[first]), ("two", link_paths[second])]
}

// Checks that the preview has just the harmed links, each with a suggestion that leads to its
// owner.
fn check_and_approve(edit model: Model, office: Office, proposal: Reply, next: Model) {
  harmed = model.harmed_by(next)
  address = "{office.url}/proposals/{proposal.text_at("id")}"
  preview = office.lia.get("{address}/preview")
  var shown = Map<(Text, Text), Text>()
  for i in 0..preview.int_at("links.size") {
    if preview.json_at("links.{i}.suggested") == "null" { continue }
    drawing = preview.text_at("links.{i}.drawing.id")
    target = next.reached(drawing, preview.text_at("links.{i}.suggested")) else "nothing"
    shown[(drawing, preview.text_at("links.{i}.link"))] = target
  }

  expect shown == harmed
  expect look_and_approve(office.lia, address).status() == 200
  model = next
  for link, owner in harmed { model.repairs[link] = owner }
}

fn add(edit model: Model, office: Office, path: Str, links: Links) {
  reply = upload(office.ana, office.url, path, links)
  if model.file_at(path) is not none {
    expect reply.status() == 409
    return
  }

  var next = copy model
  next.files[reply.text_at("id")] = Drawing { path, links }
  is_held = not model.harmed_by(next).is_empty()
  expect reply.status() == if is_held { 202 } else { 201 }
  if is_held { check_and_approve(edit model, office, reply, next) } else { model = next }
}

fn revise(edit model: Model, office: Office, id: Str, links: Links) {
  expect upload_revision(office.ana, office.url, id, model.files[id].revision, links).status()
    == 200
  model.files[id] = Drawing {
    path: model.files[id].path,
    links,
    revision: model.files[id].revision + 1,
  }

  for (name, link) in links {
    if model.repairs.get((id, name)) == model.reached(id, link) {
      _ = model.repairs.swap_remove((id, name))
    }
  }
}

fn move(edit model: Model, office: Office, steps: List<(Text, Text)>, search: List<Text>? = none) {
  var next = Model { ..model, search: search else model.search }
  var is_possible = Set.of(steps.map(step => step.0)).size == steps.size
  for (from, to) in steps {
    sources = model.files.filter((_, file) => "{file.path}/".starts_with("{from}/"))
    if sources.is_empty() { is_possible = false }
    for id, file in sources { next.files[id].path = "{to}{file.path[from.size..]}" }
  }

  if Set.of(next.files.map((_, file) => file.path)).size < next.files.size { is_possible = false }
  reply = office.beto.post("{office.url}/moves", move_body(steps, search))
  expect reply.status() == if is_possible { 201 } else { 409 }
  if is_possible { check_and_approve(edit model, office, reply, next) }
}

// Does what the repair list says, which has to close all of the drawing's repairs.
fn apply_repairs(edit model: Model, office: Office, id: Str) {
  var links = Map.of_pairs(model.files[id].links)
  listed = office.ana.get("{office.url}/repairs?mine=true")
  for i in 0..listed.int_at("repairs.size") {
    if listed.text_at("repairs.{i}.drawing.id") != id { continue }
    links[listed.text_at("repairs.{i}.link")] = listed.text_at("repairs.{i}.suggested")
  }

  revise(edit model, office, id, links.map((name, link) => (copy name, copy link)))
  expect not model.repairs.any((key, _) => key.0 == id)
}

fn compare(model: Model, office: Office) {
  for id, file in model.files {
    shown = office.ana.get("{office.url}/files/{id}")
    expect shown.text_at("path") == file.path
    for i, (_, link) in file.links {
      reaches = if shown.json_at("links.{i}.reaches") == "null" {
        none
      } else {
        some(shown.text_at("links.{i}.reaches.id"))
      }

      expect reaches == model.reached(id, link)
    }
  }

  listed = office.ana.get("{office.url}/repairs")
  expect listed.int_at("repairs.size") == model.repairs.size
  for i in 0..model.repairs.size {
    drawing = listed.text_at("repairs.{i}.drawing.id")
    target = model.repairs[(drawing, listed.text_at("repairs.{i}.link"))]
    expect model.reached(drawing, listed.text_at("repairs.{i}.suggested")) == target
  }
}

fn Model.picked(self, pick: Pick) -> Text { @files.keys()[pick % @files.size] }

test "the server agrees with a plain model" (actions: Actions) with scenarios {
  set_time_limit(5m)
  with_server(() => {
    office = open_office()
    var model = Model {}
    move(edit model, office, [], ["b"])
    add(edit model, office, "b/x", two_links(1, 4))
    add(edit model, office, "b/y", two_links(0, 2))
    add(edit model, office, "a/y", two_links(0, 5))
    add(edit model, office, "a/c/y", two_links(7, 2))
    for action in actions {
      match action {
        :add(place, one, two) => add(edit model, office, places[place], two_links(one, two))
        :revise(file, one, two) =>
          revise(edit model, office, model.picked(file), two_links(one, two))
        :move_file(file, to) =>
          move(edit model, office, [(model.files[model.picked(file)].path, places[to])])
        :swap_files(one, two) => {
          (a, b) = (model.files[model.picked(one)].path, model.files[model.picked(two)].path)
          move(edit model, office, [(a, b), (b, a)])
        }
        :move_folder(from, to) => move(edit model, office, [(folders[from], folders[to])])
        :search(one, two) => move(edit model, office, [], [folders[one], folders[two]])
        :apply_repairs(file) => apply_repairs(edit model, office, model.picked(file))
      }

      compare(model, office)
    }
  })
}
