// What a move does to a layout.
import json { Json }
import ./layout { Clash, FileId, Layout }
import ./paths { FilePath, FolderPath, keys_in, names_in, Path }

// Gives the file or the folder at `from` the path `to`.
pub data Step is Json { from: FilePath, to: FolderPath }

pub type Steps = List<Step> where it.size <= 200, "can have at most 200 steps"
pub type SearchFolders = List<FolderPath> where it.size <= 20, "can have at most 20 folders"

// The steps happen at once, so two files can trade places. A change of search folders can break
// and capture links too, so it's also a move.
pub data Move is Json { steps: Steps = [], search_folders: SearchFolders? = none }

pub type Reason = nothing_to_move | moved_twice | bad_destination | path_taken
pub data Refusal { reason: Reason, path: Text }

data ReadStep { from: Path, to: Path }

spec fn Step.covers(self, keys: [[u8]]) -> Bool { keys_in(@from).is_prefix_of(keys) }

// Whether the move gives the file that has these keys and names the path `new_names`. A step
// replaces the start of the path, and the rest keeps its spelling. A file that no step covers
// stays.
pub spec fn Move.sends(self, keys: [[u8]], names: [[u8]], new_names: [[u8]]) -> Bool {
  keys.size == names.size
    and (new_names == names or any step in @steps { step.covers(keys) })
    and every step in @steps {
      if step.covers(keys) {
        new_names == names_in(step.to) + names[keys_in(step.from).size..]
      }
    }
}

// The same, for paths as they're stored.
pub spec fn Move.rewrites(self, old_path: Str, new_path: Str) -> Bool {
  @sends(keys_in(old_path), names_in(old_path), names_in(new_path))
}

// No file is lost or added, and each one goes just where the move says.
pub spec fn Move.turns(self, before: Layout, after: Layout) -> Bool {
  (every id, _ in before.paths { after.paths.has(id) })
    and (every id, place in after.paths {
      before.paths.get(id) is some(path) and @sends(path.keys, path.names, place.names)
    })
    and if @search_folders is some(listed) {
      paths.are_written(after.search_folders, listed)
    } else {
      after.search_folders == before.search_folders
    }
}

// Returns the layout as it would be after the move.
pub fn Move.applied_to(self, before: Layout) -> Layout {
  // A Layout can't have two files at one path, so none is overwritten either.
  claim if succeeds { @turns(before, result) }

  steps = @steps.map(step => ReadStep { from: Path.read(step.from), to: Path.read(step.to) })
  check_sources(steps, before)
  var places = Map<FileId, Path>()
  for id, path in before.paths {
    invariant every other, place in places {
      before.paths.get(other) is some(from) and @sends(from.keys, from.names, place.names)
    }

    place = destination(steps, path)
    prove @sends(path.keys, path.names, place.names)
    places[id] = place
  }

  search_folders = @search_folders.map(it => paths.read_all(it)) else before.search_folders
  Layout(places, search_folders) catch Clash(clash) {
    fail Refusal { reason: :path_taken, path: clash.path }
  }
}

// No step's source is inside another's, so at most one covers a file.
spec fn are_apart(steps: [ReadStep]) -> Bool {
  every i, step in steps {
    every j, other in steps { i == j or not other.from.keys.is_prefix_of(step.from.keys) }
  }
}

fn check_sources(steps: [ReadStep], before: Layout) {
  claim if succeeds { are_apart(steps) }

  for at, step in steps {
    invariant every i in 0..at {
      every j, other in steps {
        i == j or not other.from.keys.is_prefix_of(steps[i].from.keys)
      }
    }

    if not before.paths.any((_, path) => path.is_within(step.from)) {
      fail Refusal { reason: :nothing_to_move, path: step.from.text() }
    }

    if steps.count(other => step.from.is_within(other.from)) > 1 {
      fail Refusal { reason: :moved_twice, path: step.from.text() }
    }
  }
}

fn destination(steps: [ReadStep], path: Path) -> Path {
  proved require are_apart(steps)
  claim if succeeds {
    (result == path or any step in steps { step.from.keys.is_prefix_of(path.keys) })
      and every step in steps {
        if step.from.keys.is_prefix_of(path.keys) {
          result.names == step.to.names + path.names[step.from.keys.size..]
        }
      }
  }

  step = steps.first_where(it => path.is_within(it.from)) else return path
  moved = path.rebased(step.from, step.to)
  if not paths.is_file_path(moved.text()) {
    fail Refusal { reason: :bad_destination, path: path.text() }
  }

  moved
}
