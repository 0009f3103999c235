// Works out all that a change would do to a project as it is now, and carries it out.
import codec
import error
import json { Json }
import sha256
import ./catalog
import ./effects { Effect }
import ./layout { FileId, Layout }
import ./moves { Move, Refusal }
import ./paths { FolderPath }
import ./state { File, LinkKey, Project, Repair, State }

pub data Plan { before: Layout, after: Layout, effects: List<Effect> }

pub fn for_move(state: State, project: Str, move: Move) -> Plan {
  before = catalog.whole_layout(state, project)
  after = moved(before, move)
  Plan { effects: effects.between(before, after, catalog.all_links(state, project)), before, after }
}

pub fn moved(before: Layout, move: Move) -> Layout {
  move.applied_to(before) catch Refusal(refusal) { fail refused(refusal) }
}

// `from` is none for a new file.
pub data Placement is Json { id: FileId, from: Text?, to: Text }

// The files whose paths change.
pub fn Plan.placements(self) -> List<Placement> {
  @after.paths.filter_map((id, path) => {
    old_path = @before.paths.get(id)
    if old_path == path { return none }
    Placement { id, from: old_path.map(it => it.text()), to: path.text() }
  })
}

pub fn Plan.search_folders(self) -> List<FolderPath> {
  @after.search_folders.map(folder => folder.text())
}

// A fingerprint of what would happen. A lead sends it back to approve, so they can't approve an
// effect that arose after they looked.
pub fn Plan.digest(self) -> Text {
  var hash = sha256.Sha256.new()
  hash.add(json.encode(@placements()))
  hash.add(json.encode(@search_folders()))
  for effect in @effects { hash.add(json.encode(effect)) }
  codec.hex(hash.digest())
}

// Moves the files, and opens a repair for each link that's harmed.
pub fn Plan.carry_out(self, edit state: State, project: Str, proposal: Str, now: Moment) {
  for placement in @placements() {
    state.files.put((project, placement.id), File {
      ..state.file(project, placement.id),
      path: placement.to,
    })
  }

  state.projects.put(project, Project {
    ..state.project(project),
    search_folders: @search_folders(),
  })

  for effect in @effects {
    key: LinkKey = (project, effect.reference.drawing, effect.reference.name)
    if effect.outcome.is_harmful and not state.repairs.has(key) {
      state.repairs.insert(key, Repair { target: effect.target, proposal, opened: now })
    }
  }
}

fn refused(refusal: Refusal) -> error.Error {
  sentence: Literal = match refusal.reason {
    :nothing_to_move => "There's no file or folder at this path."
    :moved_twice => "More than one step would move this."
    :bad_destination => "This file's new path would be empty, too long or too deep."
    :path_taken => "Two files, or a file and a folder, would be at this path."
  }

  error.with_sentence(error.conflict(code: "{refusal.reason}"), sentence, [("path", refusal.path)])
}
