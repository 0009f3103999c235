// Generated events, for the tests of what can happen to a project while a drawing is held.
import ./moves { Move, Step }
import ./paths { FilePath, FolderPath }
import ./state { Change }

pub type Folder = Int where 0 <= it < 3

// Every file that comes or goes is called x. `search_folhas` says whether that folder, which is the
// held drawing's, comes first.
pub type Event =
  | add(Folder)
  | move(Folder, Folder)
  | swap(Folder, Folder)
  | search(Folder, Folder)
  | search_folhas(Folder, Bool)

pub type Events = List<Event> where it.size <= 6

// `folders` names each Folder. A `search` lists `searched_last` after its own two.
pub fn Event.change(self, folders: [FilePath], searched_last: List<FolderPath> = []) -> Change {
  match self {
    :add(at) => :upload("{folders[at]}/x")
    :move(from, to) => :move(Move { steps: [Step { from: folders[from], to: folders[to] }] })
    :swap(a, b) => :move(Move {
      steps: [Step { from: folders[a], to: folders[b] }, Step { from: folders[b], to: folders[a] }],
    })
    :search(a, b) => search_in([folders[a], folders[b]] + searched_last)
    :search_folhas(other, true) => search_in(["folhas", folders[other]])
    :search_folhas(other, false) => search_in([folders[other], "folhas"])
  }
}

fn search_in(search_folders: List<FolderPath>) -> Change { :move(Move { search_folders }) }
