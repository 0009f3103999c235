// Reads a project's rows into the plain values that layout.stet and effects.stet work on.
import ./effects { Reference }
import ./layout { Clash, FileId, Found, Layout }
import ./paths { FilePath, Key, keys_in, Link, LinkPath, name_in, Path }
import ./sites
import ./state { LinkKey, State, StoredLink }

// Whether the project has this link, with this path and this repair.
pub spec fn is_stored(state: State, project: Str, link: Reference) -> Bool {
  key: LinkKey = (project, link.drawing, link.name)
  state.links.row(key)?.path == link.path and state.repairs.row(key)?.target == link.repair_target
}

// Whether the link with this key is among `links`, if there is one.
pub spec fn is_listed(state: State, key: LinkKey, links: [Reference]) -> Bool {
  state.links.row(key) is none or any link in links { link.drawing == key.1 and link.name == key.2 }
}

pub fn links_of(state: State, project: Str, drawing: Str) -> List<Reference> {
  claim every found in result {
    is_stored(state, project, found) and found.drawing == drawing
  }

  claim every key: LinkKey {
    if key.0 == project and key.1 == drawing { is_listed(state, key, result) }
  }

  rows = state.links.all().under((project, drawing)).to_list()
  rows.map(((key, stored)) => reference(state, key, stored))
}

pub fn all_links(state: State, project: Str) -> List<Reference> {
  claim every found in result { is_stored(state, project, found) }
  claim every key: LinkKey {
    if key.0 == project { is_listed(state, key, result) }
  }

  var links = List<Reference>()
  for row in state.links.all().under(project) {
    invariant every key: LinkKey {
      if key.0 == project and _rest.rows_left().get(key) is none { is_listed(state, key, links) }
    }

    links.push(reference(state, row.key(), row.value()))
  }

  links
}

pub fn reference(state: State, key: LinkKey, stored: StoredLink) -> Reference {
  Reference {
    drawing: key.1,
    name: key.2,
    path: stored.path,
    repair_target: state.repairs.get(key)?.target,
  }
}

pub fn whole_layout(state: State, project: Str) -> Layout {
  claim sites.of(state, project).includes(result)
  claim every id: Text {
    result.paths.has(id) == (state.files.row((project, id)) is not none)
  }

  layout_of(state, project, state.files.all().under(project).keys().map(key => key.1))
}

// A link, and the path of its drawing, which needn't be in the project yet.
pub data Lookup { from: FilePath, link: LinkPath }

// A layout with these files, and those that these links could open, so that it resolves the links
// as the whole layout would.
pub fn layout_for(state: State, project: Str, lookups: [Lookup], files: [FileId]) -> Layout {
  spec site = sites.of(state, project)
  claim site.includes(result)
  claim every id in files { result.paths.has(id) }
  claim every lookup in lookups {
    site.candidates_are_in(result, keys_in(lookup.from), lookup.link)
  }

  search_folders = paths.read_all(state.project(project).search_folders)
  var ids = Set.of(files)
  groups = lookups.group_by(lookup => Link.read(lookup.link).name)
  prove every lookup in lookups {
    any name, group in groups { name == name_in(lookup.link) and group.has(lookup) }
  }

  for name, group in groups {
    invariant every id in files { ids.has(id) }
    invariant every done, served in groups {
      _rest.has(done) or every lookup in served {
        every id: Text {
          if name_in(lookup.link) == done
              and site.is_candidate(id, keys_in(lookup.from), lookup.link) {
            ids.has(id)
          }
        }
      }
    }

    ids.extend(candidates(state, project, search_folders, name, group))
  }

  prove every lookup in lookups {
    every id: Text {
      if site.is_candidate(id, keys_in(lookup.from), lookup.link) { ids.has(id) }
    }
  }

  layout_of(state, project, ids.keys())
}

// A stored link, and the file that it opens, if any.
pub data FollowedLink { link: Reference, found: Found? }

// Follows each of a stored drawing's links.
pub fn follow_links(state: State, project: Str, drawing: Str) -> List<FollowedLink> {
  spec site = sites.of(state, project)
  claim every followed in result {
    is_stored(state, project, followed.link) and followed.link.drawing == drawing
  }

  claim every followed in result {
    every id: Text {
      (followed.found?.file == id) == site.opens(drawing, followed.link.path, id)
    }
  }

  claim every key: LinkKey {
    if key.0 == project and key.1 == drawing and state.links.row(key) is not none {
      any followed in result { followed.link.name == key.2 }
    }
  }

  links = links_of(state, project, drawing)
  from = state.file(project, drawing).path
  layout =
    layout_for(state, project, links.map(link => Lookup { from, link: link.path }), [drawing])
  links.map(link => {
    parsed = Link.read(link.path)
    proof sites.resolves_as_site_does(site, layout, drawing, link.path, parsed)
    FollowedLink { link, found: layout.resolve(drawing, parsed) }
  })
}

// Has each file that these links, which all end in `name`, could open. If few files have that name,
// it's quicker to take them all than to look in each folder.
fn candidates(
  state: State,
  project: Str,
  search_folders: [Path],
  name: Str,
  lookups: [Lookup],
) -> List<FileId> {
  spec site = sites.of(state, project)
  proved require paths.are_written(search_folders, site.search_folders)
  claim every lookup in lookups {
    every id: Text {
      if name_in(lookup.link) == name and site.is_candidate(id, keys_in(lookup.from), lookup.link) {
        result.has(id)
      }
    }
  }

  if state.files.count_by(it => it.name, (project, name)) <= lookups.size + search_folders.size {
    return files_named(state, project, name)
  }

  searched = search_folders.flat_map(folder => files_at(state, project, folder.keys, name))
  prove every i, folder in site.search_folders {
    every id: Text {
      if site.has_at(id, keys_in(folder), name) {
        site.has_at(id, search_folders[i].keys, name) and searched.has(id)
      }
    }
  }

  searched + lookups.flat_map(lookup => unsearched_candidates(state, project, lookup))
}

// A link's candidates, apart from those in search folders. They're beside its drawing, and where
// its path leads.
fn unsearched_candidates(state: State, project: Str, lookup: Lookup) -> List<FileId> {
  spec site = sites.of(state, project)
  claim every id: Text {
    if site.is_candidate(id, keys_in(lookup.from), lookup.link) {
      result.has(id) or any folder in site.search_folders {
        site.has_at(id, keys_in(folder), name_in(lookup.link))
      }
    }
  }

  (from, link) = (Path.read(lookup.from), Link.read(lookup.link))
  beside = files_at(state, project, from.folder(), link.name)
  folder = link.folder_from(from.folder()) else return beside
  beside + files_at(state, project, folder, link.name)
}

fn files_at(state: State, project: Str, folder: [Key], name: Key) -> List<FileId> {
  claim every id: Text {
    if sites.of(state, project).has_at(id, folder, name) { result.has(id) }
  }

  place = (project, paths.sort_key(folder + [name]))
  state.files.all_with_key(it => it.path, place).keys().map(key => key.1)
}

fn files_named(state: State, project: Str, name: Str) -> List<FileId> {
  claim every id: Text {
    if sites.of(state, project).is_named(id, name) { result.has(id) }
  }

  state.files.all_with_key(it => it.name, (project, name)).keys().map(key => key.1)
}

fn layout_of(state: State, project: Str, ids: [FileId]) -> Layout {
  claim sites.of(state, project).includes(result)
  claim every id: Text { result.paths.has(id) == ids.has(id) }

  var places = Map<FileId, Path>()
  for at, id in ids {
    invariant every other, path in places { sites.of(state, project).has_file(other, path) }
    invariant every other: Text { places.has(other) == ids[..at].has(other) }

    places[id] = Path.read(state.file(project, id).path)
  }

  Layout(places, paths.read_all(state.project(project).search_folders)) catch Clash(_) {
    panic("stored files don't clash")
  }
}

// Whether a file at `path` would be where a file or a folder already is, or inside a file.
pub fn is_taken(state: State, project: Str, path: Path) -> Bool {
  within = state.files.all_by(it => it.path).with_prefix((project, paths.sort_key(path.keys)))
  within.limit(1).count() > 0 or any depth in 1..path.keys.size {
    state.files.find(it => it.path, (project, paths.sort_key(path.keys[..depth]))) is not none
  }
}
