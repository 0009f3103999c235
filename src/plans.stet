// Works out all that a change would do to a project as it is now.
import error
import json { Json }
import ./catalog
import ./effects { Effect }
import ./layout { FileId, Layout }
import ./moves { Move, Refusal }
import ./state { State }

pub data Plan { before: Layout, after: Layout, effects: List<Effect> }

pub fn for_move(state: State, project: Str, move: Move) -> Plan {
  before = catalog.whole_layout(state, project)
  after = moved(before, move)
  Plan { effects: effects.between(before, after, catalog.all_links(state, project)), before, after }
}

pub fn moved(before: Layout, move: Move) -> Layout {
  move.applied_to(before) catch Refusal(refusal) { fail refused(refusal) }
}

// `from` is none for a new file.
pub data Placement is Json { id: FileId, from: Text?, to: Text }

// The files whose paths change.
pub fn Plan.placements(self) -> List<Placement> {
  @after.paths.filter_map((id, path) => {
    old_path = @before.paths.get(id)
    if old_path == path { return none }
    Placement { id, from: old_path.map(it => it.text()), to: path.text() }
  })
}

fn refused(refusal: Refusal) -> error.Error {
  sentence: Literal = match refusal.reason {
    :nothing_to_move => "There's no file or folder at this path."
    :moved_twice => "More than one step would move this."
    :bad_destination => "This file's new path would be empty, too long or too deep."
    :path_taken => "Two files, or a file and a folder, would be at this path."
  }

  error.with_sentence(error.conflict(code: "{refusal.reason}"), sentence, [("path", refusal.path)])
}
