// Works out all that a change would do to a project as it is now, and carries it out.
import codec
import error
import json { Json }
import sha256
import server/store
import ./catalog
import ./effects { Effect, Reference }
import ./layout { Clash, FileId, Layout }
import ./moves { Move, Refusal }
import ./paths { FolderPath, Link, Path }
import ./state { Change, File, LinkKey, NamedLink, Project, Repair, State, Upload }

pub data Plan { before: Layout, after: Layout, effects: List<Effect>, upload: Upload? = none }

pub fn for_move(state: State, project: Str, move: Move) -> Plan {
  before = catalog.whole_layout(state, project)
  after = moved(before, move)
  Plan { effects: effects.between(before, after, catalog.all_links(state, project)), before, after }
}

pub fn moved(before: Layout, move: Move) -> Layout {
  move.applied_to(before) catch Refusal(refusal) { fail refused(refusal) }
}

pub fn for_upload(state: State, project: Str, id: Str, upload: Upload) -> Plan {
  path = Path.read(upload.file.path)
  if catalog.is_taken(state, project, path) {
    fail refused(Refusal { reason: :path_taken, path: upload.file.path })
  }

  at_risk = catalog.links_ending_in(state, project, path.name())
  var links = upload.links.map(link => link.path)
  if at_risk.first() is some(link) { links.push(link.path) }  // They all end in the same name.
  involved = at_risk.map(link => link.drawing)
    + at_risk.filter_map(link => link.repair_target)
    + upload.reached.values().filter(file => file != id)  // It may link to itself.
  before = catalog.layout_for(state, project, links, involved)
  var places = copy before.paths
  places[id] = path
  after = Layout(places, before.search_folders) catch Clash(_) { panic("the path was free") }

  own_effects = upload.links.filter_map(link => {
    reference = Reference { drawing: id, name: link.name, path: link.path }
    effects.since_sent(reference, try upload.reached.get(link.name), after)
  })

  Plan { effects: effects.between(before, after, at_risk) + own_effects, before, after, upload }
}

pub fn for_proposal(state: State, project: Str, id: Str, change: Change) -> Plan {
  match change {
    :move(move) => for_move(state, project, move)
    :upload(_) => {
      upload = state.held.get((project, id)) else panic("an upload is held until it's decided")
      for_upload(state, project, id, upload)
    }
  }
}

pub fn Plan.is_harmless(self) -> Bool { not @effects.any(effect => effect.outcome.is_harmful) }

// The file that each of a drawing's links would reach, by the link's name.
pub fn Plan.reached_by(self, drawing: Str, links: [NamedLink]) -> Map<Text, FileId> {
  var reached = Map<Text, FileId>()
  for link in links {
    if @after.resolve(drawing, Link.read(link.path)) is some(found) {
      reached[link.name] = found.file
    }
  }

  reached
}

// `from` is none for a new file.
pub data Placement is Json { id: FileId, from: Text?, to: Text }

// The files whose paths change.
pub fn Plan.placements(self) -> List<Placement> {
  @after.paths.filter_map((id, path) => {
    old_path = @before.paths.get(id)
    if old_path == path { return none }
    Placement { id, from: old_path.map(it => it.text()), to: path.text() }
  })
}

pub fn Plan.search_folders(self) -> List<FolderPath> {
  @after.search_folders.map(
    folder => FolderPath.of(folder.text()) else panic("it was read from one")
  )
}

// A fingerprint of what would happen. A lead sends it back to approve, so they can't approve an
// effect that arose after they looked.
pub fn Plan.digest(self) -> Text {
  var hash = sha256.Sha256.new()
  hash.add(json.encode(@placements()))
  hash.add(json.encode(@search_folders()))
  for effect in @effects { hash.add(json.encode(effect)) }
  codec.hex(hash.digest())
}

// Adds or moves the files, and opens a repair for each link that's harmed.
pub fn Plan.carry_out(self, edit state: State, project: Str, proposal: Str, now: Moment) {
  if @upload is some(upload) {
    state.save_file(project, proposal, upload.file, upload.links)
  }

  for placement in @placements() {
    state.files.put((project, placement.id), File {
      ..state.file(project, placement.id),
      path: placement.to,
    })
  }

  state.projects.put(project, Project {
    ..state.project(project),
    search_folders: @search_folders(),
  })

  @open_repairs(edit state.repairs, project, proposal, now)
}

fn Plan.open_repairs(
  self,
  edit repairs: store.Table<LinkKey, Repair>,
  project: Str,
  proposal: Str,
  now: Moment,
) {
  claim every effect in @effects { has_repair_if_harmed(repairs, project, effect) }
  claim every key: LinkKey {
    key.0 == project or identical(repairs.row(key), (old repairs).row(key))
  }

  for effect in @effects {
    link: LinkKey = (project, effect.reference.drawing, effect.reference.name)
    if effect.outcome.is_harmful and not repairs.has(link) {
      repairs.insert(link, Repair { target: effect.target, proposal, opened: now })
    }
  }
}

spec fn has_repair_if_harmed(
  repairs: store.Table<LinkKey, Repair>,
  project: Str,
  effect: Effect,
) -> Bool {
  not effect.outcome.is_harmful
    or repairs.row((project, effect.reference.drawing, effect.reference.name)) is not none
}

fn refused(refusal: Refusal) -> error.Error {
  sentence: Literal = match refusal.reason {
    :nothing_to_move => "There's no file or folder at this path."
    :moved_twice => "More than one step would move this."
    :bad_destination => "This file's new path would be empty, too long or too deep."
    :path_taken => "Two files, or a file and a folder, would be at this path."
  }

  error.with_sentence(error.conflict(code: "{refusal.reason}"), sentence, [("path", refusal.path)])
}
