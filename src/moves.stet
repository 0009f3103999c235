// What a move does to a layout.
import json { Json }
import ./layout { Clash, FileId, Layout }
import ./paths { FilePath, FolderPath, Path }

// Gives the file or the folder at `from` the path `to`.
pub data Step is Json { from: FilePath, to: FolderPath }

pub type Steps = List<Step> where it.size <= 200, "can have at most 200 steps"
pub type SearchFolders = List<FolderPath> where it.size <= 20, "can have at most 20 folders"

// The steps happen at once, so two files can trade places. A change of search folders can break
// and capture links too, so it's also a move.
pub data Move is Json { steps: Steps = [], search_folders: SearchFolders? = none }

pub type Reason = nothing_to_move | moved_twice | bad_destination | path_taken
pub data Refusal { reason: Reason, path: Text }

data ReadStep { from: Path, to: Path }

// Returns the layout as it would be after the move.
pub fn Move.applied_to(self, before: Layout) -> Layout {
  // No file is lost, and a Layout can't have two at one path.
  claim if succeeds {
    every id, _ in before.paths { result.paths.has(id) }
  }

  steps = @steps.map(step => ReadStep { from: Path.read(step.from), to: Path.read(step.to) })
  check_sources(steps, before)
  var places = Map<FileId, Path>()
  for id, path in before.paths { places[id] = destination(steps, path) }

  search_folders = @search_folders.map(it => paths.read_all(it)) else before.search_folders
  Layout(places, search_folders) catch Clash(clash) {
    fail Refusal { reason: :path_taken, path: clash.path }
  }
}

fn check_sources(steps: [ReadStep], before: Layout) {
  for step in steps {
    if not before.paths.any((_, path) => path.is_within(step.from)) {
      fail Refusal { reason: :nothing_to_move, path: step.from.text() }
    }

    if steps.count(other => step.from.is_within(other.from)) > 1 {
      fail Refusal { reason: :moved_twice, path: step.from.text() }
    }
  }
}

fn destination(steps: [ReadStep], path: Path) -> Path {
  step = steps.first_where(it => path.is_within(it.from)) else return path
  moved = path.rebased(step.from, step.to)
  if not paths.is_file_path(moved.text()) {
    fail Refusal { reason: :bad_destination, path: path.text() }
  }

  moved
}
