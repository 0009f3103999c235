// Works out all that a change would do to a project as it is now, and carries it out.
part plan_proofs

import codec
import error
import json { Json }
import sha256
import server/store
import ./captures
import ./catalog
import ./effects { Effect, Reference }
import ./held
import ./layout { Clash, FileId, Layout }
import ./moves { Move, Refusal }
import ./paths { FilePath, FolderPath, keys_in, Link, name_in, Path }
import ./sites { Site }
import ./state {
  Change, File, Files, LinkKey, NamedLink, Project, Repair, RowKey, State, Upload,
  held_targets_stay,
}
import ./suggestions { NewFile, Subject }

pub data Plan { before: Layout, after: Layout, effects: List<Effect>, upload: Upload? = none }

pub fn for_move(state: State, project: Str, move: Move) -> Plan {
  claim if succeeds { result.is_complete(state, project) }
  claim if succeeds { result.has_rivals(sites.of(state, project)) }
  claim if succeeds {
    result.upload is none and move.turns(result.before, result.after)
  }

  claim if succeeds {
    every id: Text { result.starts_from(sites.of(state, project), id) }
  }

  before = catalog.whole_layout(state, project)
  after = moved(before, move)
  links = catalog.all_links(state, project)
  plan = Plan { effects: effects.between(before, after, links), before, after }
  proof move_is_complete(plan, state, project, links)
  plan
}

pub fn moved(before: Layout, move: Move) -> Layout {
  move.applied_to(before) catch Refusal(refusal) { fail refused(refusal) }
}

pub fn for_upload(state: State, project: Str, id: Str, upload: Upload) -> Plan {
  claim if succeeds { result.is_complete(state, project) }
  claim if succeeds { result.has_rivals(sites.of(state, project)) }
  claim if succeeds {
    identical(result.upload, some(upload)) and result.starts_from(sites.of(state, project), id)
  }

  if state.files.has((project, id)) { panic("a new id is in use") }
  path = Path.read(upload.file.path)
  if catalog.is_taken(state, project, path) {
    fail refused(Refusal { reason: :path_taken, path: upload.file.path })
  }

  at_risk = captures.links_at_risk(state, project, path)
  before = layout_around(state, project, id, upload, at_risk)
  after = with_file(before, id, path)

  own_effects = upload.links.filter_map(link => {
    reference = Reference { drawing: id, name: link.name, path: link.path }
    effects.since_sent(reference, try upload.saved_targets.get(link.name), after)
  })

  captured = effects.between(before, after, at_risk)
  spec own = own_effects
  spec found = captured
  plan = Plan { effects: captured + own_effects, before, after, upload }
  proof upload_is_complete(plan, state, project, id, at_risk, found, own)
  proof upload_has_rivals(plan, sites.of(state, project), id, upload, at_risk, found, own)
  plan
}

// As much of the project as it takes to preview an upload's own links, and those that it could
// capture.
fn layout_around(
  state: State,
  project: Str,
  id: Str,
  upload: Upload,
  at_risk: [Reference],
) -> Layout {
  claim is_ready_for_upload(sites.of(state, project), result, id, upload, at_risk)

  own = upload.links.map(link => Subject {
    drawing: id,
    link: link.path,
    target: upload.saved_targets.get(link.name),
  })

  others = at_risk.map(link => Subject {
    drawing: link.drawing,
    link: link.path,
    target: link.repair_target,
  })

  suggestions.layout_for(state, project, own + others, NewFile { id, path: upload.file.path })
}

fn with_file(before: Layout, id: Str, path: Path) -> Layout {
  var places = copy before.paths
  places[id] = path
  Layout(places, before.search_folders) catch Clash(_) { panic("the path was free") }
}

pub fn for_proposal(state: State, project: Str, id: Str, change: Change) -> Plan {
  claim if succeeds { result.is_complete(state, project) }
  claim if succeeds { result.has_rivals(sites.of(state, project)) }
  claim if succeeds { result.starts_from(sites.of(state, project), id) }
  claim if succeeds {
    if change is :move(move) {
      result.upload is none and move.turns(result.before, result.after)
    } else {
      result.upload is not none and identical(result.upload, state.held.row((project, id)))
    }
  }

  match change {
    :move(move) => for_move(state, project, move)
    :upload(_) => {
      upload = state.held.get((project, id)) else panic("an upload is held until it's decided")
      for_upload(state, project, id, upload)
    }
  }
}

pub fn Plan.is_harmless(self) -> Bool { not @effects.any(effect => effect.outcome.is_harmful) }

// `from` is none for a new file.
pub data Placement is Json { id: FileId, from: Text?, to: Text }

// The files whose paths change.
pub fn Plan.placements(self) -> List<Placement> {
  claim every placement in result {
    @after.paths.get(placement.id) is some(path) and path.is_written(placement.to)
  }

  claim every id, path in @after.paths {
    @before.paths.get(id) == path or any placement in result { placement.id == id }
  }

  @after.paths.filter_map((id, path) => {
    old_path = @before.paths.get(id)
    if old_path == path { return none }
    Placement { id, from: old_path.map(it => it.text()), to: path.text() }
  })
}

pub fn Plan.search_folders(self) -> List<FolderPath> {
  claim paths.are_written(@after.search_folders, result)

  @after.search_folders.map(
    folder => FolderPath.of(folder.text()) else panic("it was read from one")
  )
}

// A fingerprint of what would happen. A lead sends it back to approve, so they can't approve an
// effect that arose after they looked.
pub fn Plan.digest(self) -> Text {
  var hash = sha256.Sha256.new()
  hash.add(json.encode(@placements()))
  hash.add(json.encode(@search_folders()))
  for effect in @effects { hash.add(json.encode(effect)) }
  codec.hex(hash.digest())
}

// Adds or moves the files, and opens a repair for each link that's harmed. Held drawings' links
// keep their targets.
//
// `id` is the new file's, or the move's. A plan that harms a link always has a proposal, and that
// has the same id.
pub fn Plan.carry_out(self, edit state: State, project: Str, id: Str, now: Moment) {
  proved require @starts_from(sites.of(state, project), id)
  proved require @is_complete(state, project)

  // It keeps the store's rules on links and repairs, in this project and in every other.
  claim every other: Text { state.has_repairs_for_harm(old state, other) }
  claim every other: Text {
    (other == project and not @is_harmless()) or state.harms_nothing(old state, other)
  }

  claim every key: LinkKey { state.keeps_repair(old state, key) }
  claim every key: RowKey { state.keeps_held_file(old state, key) }
  claim every key: RowKey { state.keeps_held_targets(old state, key) }
  claim every key: RowKey { state.saves_true_targets(old state, key) }

  // The project becomes what the plan shows.
  claim @leads_to(sites.of(old state, project), sites.of(state, project))
  claim state.differs_only_in(old state, project)
  claim if @upload is none {
    every key: RowKey { @has_placed((old state).files, state.files, project, key) }
  } else {
    state.files.differs_only_at((old state).files, (project, id))
      and identical(state.files.row((project, id)), @upload?.file)
      and identical(state.projects, (old state).projects)
  }

  // A new file gets the links that were sent, and no others change.
  claim if @upload is some(upload) { state.has_just_links(project, id, upload.links) }
  claim every key: LinkKey {
    identical(state.links.row(key), (old state).links.row(key))
      or (@upload is not none and key.0 == project and key.1 == id)
  }

  spec before = state
  spec site = sites.of(state, project)
  held.save_targets(edit state, project, @upload.map(it => copy Path.read(it.file.path).name()))
  if @upload is some(upload) {
    state.save_file(project, id, upload.file, upload.links)

    // The claim about its links is much slower to prove without this step.
    prove state.has_just_links(project, id, upload.links)
    prove every file, path in @after.paths { sites.of(state, project).has_file(file, path) }
    prove @leads_to(site, sites.of(state, project))
  } else {
    @move_files(edit state.files, project)
    state.projects.put(project, Project {
      ..state.project(project),
      search_folders: @search_folders(),
    })

    prove every file, path in @after.paths { sites.of(state, project).has_file(file, path) }
    prove @leads_to(site, sites.of(state, project))
  }

  @open_repairs(edit state.repairs, project, id, now)
  prove @foresees(before, project, sites.of(state, project))
  prove every other: Text {
    if other != project {
      sites.is_harmless(sites.of(before, other), sites.of(state, other))
    }
  } by {
    sites.staying_is_harmless(sites.of(before, other), sites.of(state, other))
  }

  prove state.has_repairs_for_harm(before, project)
  proof held_links_are_safe(self, before, state, project, id)
}

fn Plan.move_files(self, edit files: Files, project: Str) {
  claim every key: RowKey { @has_placed(old files, files, project, key) }
  claim every id, path in @after.paths {
    @before.paths.get(id) == path
      or (files.row((project, id)) is some(file) and path.is_written(file.path))
  }

  placements = @placements()
  for at, placement in placements {
    invariant every i in 0..at {
      files.row((project, placements[i].id)) is some(file)
        and @after.paths[placements[i].id].is_written(file.path)
    }

    file = files.get((project, placement.id)) else panic("a file is never removed")
    files.put((project, placement.id), File { ..file, path: placement.to })
  }
}

fn Plan.open_repairs(
  self,
  edit repairs: store.Table<LinkKey, Repair>,
  project: Str,
  proposal: Str,
  now: Moment,
) {
  claim every effect in @effects { has_repair_if_harmed(repairs, project, effect) }
  claim every key: LinkKey { @has_opened_at_most(old repairs, repairs, project, key) }

  for effect in @effects {
    link: LinkKey = (project, effect.reference.drawing, effect.reference.name)
    if effect.outcome.is_harmful and not repairs.has(link) {
      repairs.insert(link, Repair { target: effect.target, proposal, opened: now })
    }
  }
}

fn refused(refusal: Refusal) -> error.Error {
  sentence: Literal = match refusal.reason {
    :nothing_to_move => "There's no file or folder at this path."
    :moved_twice => "More than one step would move this."
    :bad_destination => "This file's new path would be empty, too long or too deep."
    :path_taken => "Two files, or a file and a folder, would be at this path."
  }

  error.with_sentence(error.conflict(code: "{refusal.reason}"), sentence, [("path", refusal.path)])
}
