// Uploads an estate of 1,000 houses that all use the same ten file names, and checks that its last
// 250 take about as long as the first 250 of one whose names have the house's number in them.
import json { Json }
import tasks
import web
import ./client { Link, Made, make_move, timed, upload }

const floors: List<Text> = ["planta", "eixos", "forro", "piso", "selo"]

data Listed is Json { proposals: List<Made> }

// Returns how long it took.
fn upload_house(api: web.Client, project: Str, house: Int, suffix: Str) -> Duration {
  began = Clock.monotonic()
  for floor in floors {
    _ = upload(api, project, "casas/{house}/base/{floor}{suffix}.dwg", [])
  }

  links = floors.map(floor => Link { name: floor, path: "../base/{floor}{suffix}.dwg" })
  for sheet in 1..=5 {
    _ = upload(api, project, "casas/{house}/folhas/0{sheet}{suffix}.dwg", links)
  }

  Clock.monotonic() - began
}

fn project_with(api: web.Client, search_folders: List<Text>) -> Text {
  project = client.new_project(api)
  _ = make_move(api, project, [], search_folders)
  project
}

fn compare(api: web.Client, search_folders: List<Text>) {
  (estate, numbered) = (project_with(api, search_folders), project_with(api, search_folders))
  _ = timed("750 houses", () => tasks.map_index(750, 8, i => upload_house(api, estate, i, "")))

  // They take turns, so that a busy machine slows both alike.
  var last = 0s, first = 0s
  for i in 0..250 {
    last += upload_house(api, estate, 750 + i, "")
    first += upload_house(api, numbered, i, "-{i}")
  }

  Console.print("the last 250: {last.ms()} ms, against {first.ms()} ms")
  if last > first * 2 { panic("the estate took over twice as long") }
  if not api.get_json<Listed>("/projects/{estate}/proposals").proposals.is_empty() {
    panic("an upload was held")
  }
}

fn main() {
  server = client.start()
  api = client.sign_up()
  compare(api, [])
  compare(api, ["lib"])
  client.stop(server)
}
