import server/attachments
import ./paths { FilePath }
import ./state { Person }

fn new_upload(path: Str, links: [Text]) -> Upload {
  file = File {
    path: FilePath.of(path) else panic("it's a valid path"),
    revision: 1,
    author: Person { id: "ana", name: "ana" },
    uploaded: Moment.epoch(),
    bytes: attachments.fake_file(),
  }

  Upload { file, links: links.map(link => NamedLink { name: link, path: link }) }
}

// Where a house keeps a file.
type Room = top | base | folhas | deep

fn Room.folders(self) -> List<Text> {
  match self {
    :top => []
    :base => ["base"]
    :folhas => ["folhas"]
    :deep => ["folhas", "exec"]
  }
}

// A house's sheet links to its floor by a path that climbs as far as the house, or the project's
// top.
data House { floor: Room, sheet: Room, is_from_top: Bool, is_sheet_first: Bool }

fn House.uploads(self, number: Int) -> List<Upload> {
  home: List<Text> = ["casas", "{number}"]
  (floor, sheet) = (home + @floor.folders() + ["planta"], home + @sheet.folders() + ["01"])
  shared = if @is_from_top { 0 } else { home.size }
  link = "../".repeat(sheet.size - 1 - shared) + floor[shared..].join("/")
  uploads: List<Upload> = [new_upload(floor.join("/"), []), new_upload(sheet.join("/"), [link])]
  if @is_sheet_first { uploads.reversed() } else { uploads }
}

// Adds a house, and returns how many files its uploads' plans had to read.
fn add_house(edit state: State, house: House, number: Int) -> Int {
  var files_read = 0
  for i, upload in house.uploads(number) {
    id = "{number}-{i}"
    plan = for_upload(state, "p", id, upload)
    expect plan.is_harmless()
    plan.carry_out(edit state, "p", id, Moment.epoch())
    files_read += plan.before.paths.size
  }

  files_read
}

test "however an estate is laid out, its other houses add nothing to the work of an upload" (
  house: House,
  has_search_folders: Bool,
) {
  var state = State {}
  search_folders: List<FolderPath> = if has_search_folders { ["lib", "casas"] } else { [] }
  state.projects.insert("p", Project {
    name: "Ipê",
    created_by: "lia",
    seats: Map(),
    search_folders,
  })

  var files_read = List<Int>()
  for number in 0..20 { files_read.push(add_house(edit state, house, number)) }
  expect files_read[19] == files_read[10]
}
