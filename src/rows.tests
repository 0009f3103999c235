// Stored rows, for the tests that work on a State with no server.
import server/attachments
import ./paths { FilePath, FolderPath }
import ./state { File, MemberId, Person, Project, Seat, State }

// Lia is its lead, and Ana is an author.
pub fn new_project() -> Project {
  seats: Map<MemberId, Seat> = Map.of_pairs([
    ("lia", Seat { name: "lia", role: :lead }),
    ("ana", Seat { name: "ana", role: :author }),
  ])

  Project { name: "Ipê", created_by: "lia", seats }
}

// Has just the project "p", with no files.
pub fn new_state(search_folders: List<FolderPath> = []) -> State {
  var state = State {}
  state.projects.insert("p", Project { ..new_project(), search_folders })
  state
}

// Ana is its author.
pub fn new_file(path: FilePath, revision: Int = 1) -> File {
  author = Person { id: "ana", name: "ana" }
  File { path, revision, author, uploaded: Moment.epoch(), bytes: attachments.fake_file() }
}
