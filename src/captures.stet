// Finds the links that a new file could capture, without going through all those of its name.
import ./catalog { is_listed, is_stored, reference }
import ./effects { Reference }
import ./layout { FileId }
import ./paths { Key, keys_in, name_in, Path }
import ./sites
import ./state { LinkKey, place_key, place_key_in, RowKey, State }

// Has each link that would look for its file at `path`, in the order of their keys. No other link
// can be captured by a new file there.
pub fn links_at_risk(state: State, project: Str, path: Path) -> List<Reference> {
  require path.keys.size > 0
  spec site = sites.of(state, project)
  claim every found in result { is_stored(state, project, found) }
  claim every key: LinkKey {
    if key.0 == project
        and state.links.row(key) is some(link)
        and site.looks_at(site.place(key.1), link.path, path.keys) {
      is_listed(state, key, result)
    }
  }

  search_folders = paths.read_all(state.project(project).search_folders)
  keys = if search_folders.any(folder => folder.keys == path.folder()) {
    state.links.all_with_key(it => it.file_name, (project, path.name())).keys()
  } else {
    links_pointing_to(state, project, path).sorted()
  }

  keys.map(
    key => reference(state, key, state.links.get(key) else panic("an index has only stored links"))
  )
}

// Has each link whose path leads here. It has to climb to one of the folders above, and descend.
fn links_pointing_to(state: State, project: Str, path: Path) -> List<LinkKey> {
  require path.keys.size > 0
  spec site = sites.of(state, project)
  claim every key in result { key.0 == project }
  claim every key: LinkKey {
    if key.0 == project
        and state.links.row(key) is some(link)
        and name_in(link.path) == path.name()
        and sites.points_to(site.place(key.1), link.path, path.folder()) {
      result.has(key)
    }
  }

  var found = List<LinkKey>()
  for depth in 0..path.keys.size {
    invariant every key: LinkKey {
      every done in 0..depth {
        if descends(state, project, key, paths.sort_key_in(path.keys[done..]))
            and site.is_inside(key.1, path.keys[..done]) {
          found.has(key)
        }
      }
    }

    found.extend(links_descending(state, project, path.keys[..depth], path.keys[depth..]))
  }

  prove every key: LinkKey {
    if key.0 == project
        and state.links.row(key) is some(link)
        and name_in(link.path) == path.name()
        and sites.points_to(site.place(key.1), link.path, path.folder()) {
      found.has(key)
    }
  } by {
    if state.links.row(key) is some(link) and site.place(key.1) is some(place) {
      paths.every_link_turns(link.path, place[..place.size - 1], path.keys)
    }
  }

  found
}

// Has each link whose drawing is somewhere in the folder `top`, and whose descent is `keys`. It
// goes through that folder's files, or through all such links if those are fewer.
fn links_descending(state: State, project: Str, top: [Key], keys: [Key]) -> List<LinkKey> {
  claim every key in result { key.0 == project }
  claim every key: LinkKey {
    if descends(state, project, key, paths.sort_key_in(keys))
        and sites.of(state, project).is_inside(key.1, top) {
      result.has(key)
    }
  }

  descent = paths.sort_key(keys)
  link_count = state.links.all_by(it => it.descent).under((project, descent)).count()
  file_count = state.files.all_by(it => it.place).with_prefix(place_key(project, top)).count()
  if link_count <= file_count { return all_links_with(state, project, descent) }

  var found = List<LinkKey>()
  drawings = files_inside(state, project, top)
  for at, drawing in drawings {
    invariant every key: LinkKey {
      if descends(state, project, key, descent) and drawings[..at].has(key.1) { found.has(key) }
    }

    found.extend(links_with(state, project, drawing, descent))
  }

  found
}

// Whether the project has this link, and its descent has this sort key.
spec fn descends(state: State, project: Str, key: LinkKey, descent: [u8]) -> Bool {
  key.0 == project
    and state.links.row(key) is some(link)
    and paths.descent_in(link.path) is some(keys)
    and paths.sort_key_in(keys) == descent
}

fn all_links_with(state: State, project: Str, descent: Str) -> List<LinkKey> {
  claim every key in result { key.0 == project }
  claim every key: LinkKey {
    if descends(state, project, key, descent) { result.has(key) }
  }

  state.links.all_by(it => it.descent).under((project, descent)).keys()
}

fn links_with(state: State, project: Str, drawing: Str, descent: Str) -> List<LinkKey> {
  claim every key in result { key.0 == project }
  claim every key: LinkKey {
    if descends(state, project, key, descent) and key.1 == drawing { result.has(key) }
  }

  state.links.all_by(it => it.descent).under((project, descent, drawing)).keys()
}

fn files_inside(state: State, project: Str, folder: [Key]) -> List<FileId> {
  spec site = sites.of(state, project)
  claim every id: Text {
    if site.is_inside(id, folder) { result.has(id) }
  }

  keys = state.files.all_by(it => it.place).with_prefix(place_key(project, folder)).keys()
  prove every id: Text {
    if site.place(id) is some(place) and paths.encloses(folder, place) {
      place_key_in(project, folder).is_prefix_of(place_key_in(project, place))
    }
  } by {
    if site.place(id) is some(place) { paths.sort_keys_nest(folder, place) }
  }

  prove every key: RowKey {
    if key.0 == project
        and state.files.row(key) is some(file)
        and place_key_in(project, folder).is_prefix_of(place_key_in(key.0, keys_in(file.path))) {
      keys.has(key)
    }
  }

  keys.map(key => key.1)
}
