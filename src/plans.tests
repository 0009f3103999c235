import ./events { Event, Events }
import ./moves { Step }
import ./paths { FilePath }
import ./rows { new_file, new_state }

fn new_upload(path: Str, links: [Text]) -> Upload {
  Upload { file: new_file(path), links: links.map(link => NamedLink { name: link, path: link }) }
}

// Where a house keeps a file.
type Room = top | base | folhas | deep

fn Room.folders(self) -> List<Text> {
  match self {
    :top => []
    :base => ["base"]
    :folhas => ["folhas"]
    :deep => ["folhas", "exec"]
  }
}

// A house's sheet links to its floor by a path that climbs as far as the house, or the project's
// top.
data House { floor: Room, sheet: Room, is_from_top: Bool, is_sheet_first: Bool }

fn House.uploads(self, number: Int) -> List<Upload> {
  home: List<Text> = ["casas", "{number}"]
  (floor, sheet) = (home + @floor.folders() + ["planta"], home + @sheet.folders() + ["01"])
  shared = if @is_from_top { 0 } else { home.size }
  link = "../".repeat(sheet.size - 1 - shared) + floor[shared..].join("/")
  uploads: List<Upload> = [new_upload(floor.join("/"), []), new_upload(sheet.join("/"), [link])]
  if @is_sheet_first { uploads.reversed() } else { uploads }
}

// Adds a house, and returns how many files its uploads' plans had to read.
fn add_house(edit state: State, house: House, number: Int) -> Int {
  var files_read = 0
  for i, upload in house.uploads(number) {
    id = "{number}-{i}"
    plan = for_upload(state, "p", id, upload)
    expect plan.is_harmless()
    plan.carry_out(edit state, "p", id, Moment.epoch())
    files_read += plan.before.paths.size
  }

  files_read
}

test "however an estate is laid out, its other houses add nothing to the work of an upload" (
  house: House,
  has_search_folders: Bool,
) {
  var state = new_state(if has_search_folders { ["lib", "casas"] } else { [] })
  var files_read = List<Int>()
  for number in 0..20 { files_read.push(add_house(edit state, house, number)) }
  expect files_read[19] == files_read[10]
}

// Carries out a change as its approval would, and returns its plan.
fn approve(edit state: State, id: Str, take plan: Plan) -> Plan {
  plan.carry_out(edit state, "p", id, Moment.epoch())
  state.held.remove(("p", id))
  plan
}

fn add_file(edit state: State, id: Str, path: Str, links: List<Text> = []) {
  _ = approve(edit state, id, for_upload(state, "p", id, new_upload(path, links)))
}

// The first version (1dd2c47) only saved the files that a held drawing's links reached when it was
// sent. So this is what it left for one whose files all came later.
fn hold_as_first_version(edit state: State, path: Str, links: List<Text>) {
  state.held.insert(("p", "held"), new_upload(path, links))
}

fn approve_held(edit state: State) -> Plan {
  upload = state.held.get(("p", "held")) else panic("it's held")
  approve(edit state, "held", for_upload(state, "p", "held", upload))
}

test "a drawing that's been held since the first version gets a repair if its floor is swapped" {
  var state = new_state(["lib"])
  add_file(edit state, "selo", "lib/selo.dwg")
  add_file(edit state, "sheet", "f/1.dwg", ["selo.dwg"])
  add_file(edit state, "floor", "base/terreo.dwg")
  add_file(edit state, "other", "novo/terreo.dwg")
  hold_as_first_version(edit state, "f/selo.dwg", ["../base/terreo.dwg"])

  steps = [Step { from: "base", to: "antigo" }, Step { from: "novo", to: "base" }]
  _ = approve(edit state, "move", for_move(state, "p", Move { steps }))
  plan = approve_held(edit state)
  expect plan.effects.map(effect => effect.outcome) == [:misdirected, :misdirected]
  expect plan.after.suggest("held", plan.effects[1].target, plan.effects[1].reference.path)
    == "../antigo/terreo.dwg"
  expect state.repairs.all().values().map(repair => repair.target) == ["floor", "selo"]
}

const folders: List<FilePath> = ["a", "b", "lib"]

fn plan_for(state: State, id: Str, event: Event) -> Plan {
  match event.change(folders) {
    :upload(path) => for_upload(state, "p", id, new_upload(path, []))
    :move(move) => for_move(state, "p", move)
  }
}

// An event that's impossible is refused, and changes nothing.
fn carry_out_all(edit state: State, stage: Str, events: Events) {
  for i, event in events {
    plan = plan_for(state, "{stage}{i}", event) catch error.Error { status: 409, .. } { continue }
    _ = approve(edit state, "{stage}{i}", plan)
  }
}

// The target of each of a drawing's repairs, by its link's name, unless the link opens that.
fn lost_targets(state: State, drawing: Str) -> Map<Text, FileId> {
  whole = catalog.whole_layout(state, "p")
  Map.of_pairs(catalog.links_of(state, "p", drawing).filter_map(link => {
    target = try link.repair_target
    if whole.resolve(drawing, Link.read(link.path))?.file == target { return none }
    (copy link.name, target)
  }))
}

// The twin joins the project at the upgrade, so its links belong to the files that they open then.
test "whatever came before an upgrade, a held drawing loses no repair that its twin gets after it" (
  earlier: Events,
  later: Events,
) {
  var state = new_state(["lib"])
  carry_out_all(edit state, "earlier", earlier)
  links: List<Text> = ["../a/x", `..\B\X`, "x"]
  add_file(edit state, "twin", "folhas/twin.dwg", links)
  hold_as_first_version(edit state, "folhas/selo.dwg", links)
  carry_out_all(edit state, "later", later)
  _ = approve_held(edit state)
  expect lost_targets(state, "held") == lost_targets(state, "twin")
}
