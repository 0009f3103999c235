// Reads a project's rows into the plain values that layout.stet and effects.stet work on.
import ./effects { Reference }
import ./layout { Clash, FileId, Layout }
import ./paths { Link, LinkPath, Path }
import ./state { LinkKey, State, StoredLink }

pub fn links_of(state: State, project: Str, drawing: Str) -> List<Reference> {
  state.links.all().under((project, drawing)).map(row => reference(state, row.key(), row.value()))
}

pub fn all_links(state: State, project: Str) -> List<Reference> {
  state.links.all().under(project).map(row => reference(state, row.key(), row.value()))
}

// The links that end in this name, which are the only ones that can reach a file that has it.
pub fn links_ending_in(state: State, project: Str, name: Str) -> List<Reference> {
  rows = state.links.all_with_key(it => it.file_name, (project, name))
  rows.map(row => reference(state, row.key(), row.value()))
}

fn reference(state: State, key: LinkKey, stored: StoredLink) -> Reference {
  Reference {
    drawing: key.1,
    name: key.2,
    path: stored.path,
    repair_target: state.repairs.get(key)?.target,
  }
}

pub fn whole_layout(state: State, project: Str) -> Layout {
  layout_of(state, project, state.files.all().under(project).keys().map(key => key.1))
}

// A layout with just these files, and those that these links could reach. It resolves the links as
// the whole layout would, because a link only ever reaches a file that has the name it ends in.
pub fn layout_for(state: State, project: Str, links: [LinkPath], files: [FileId]) -> Layout {
  var ids = Set.of(files)
  for name in Set.of(links.map(link => Link.read(link).name)) {
    ids.extend(files_named(state, project, name))
  }

  layout_of(state, project, ids.keys())
}

fn files_named(state: State, project: Str, name: Str) -> List<FileId> {
  state.files.all_with_key(it => it.name, (project, name)).keys().map(key => key.1)
}

fn layout_of(state: State, project: Str, ids: [FileId]) -> Layout {
  places = Map.of(ids, id => (copy id, Path.read(state.file(project, id).path)))
  Layout(places, paths.read_all(state.project(project).search_folders)) catch Clash(_) {
    panic("stored files don't clash")
  }
}

// Whether a file at `path` would be where a file or a folder already is, or inside a file.
pub fn is_taken(state: State, project: Str, path: Path) -> Bool {
  within = state.files.all_by(it => it.path).with_prefix((project, paths.sort_key(path.keys)))
  within.limit(1).count() > 0 or any depth in 1..path.keys.size {
    state.files.find(it => it.path, (project, paths.sort_key(path.keys[..depth]))) is not none
  }
}
