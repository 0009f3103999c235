// Saves the targets of held drawings' links. `state.Upload` says what those are.
import ./catalog { Lookup }
import ./layout { FileId, Layout }
import ./paths { Key, keys_in, Link, name_in, Path }
import ./sites { Site }
import ./state { NamedLink, RowKey, State, Upload }

// Call this just before files are added or moved, so that the change can't give an unsaved link
// another target unseen. If all that will change is one new file, `new_name` is its name.
pub fn save_targets(edit state: State, project: Str, new_name: Key?) {
  claim every key: RowKey {
    key.0 == project or identical(state.held.row(key), (old state).held.row(key))
  }

  claim every key: RowKey { state.keeps_held_file(old state, key) }
  claim every key: RowKey { state.saves_true_targets(old state, key) }

  // Each link that the change could affect has its target saved, if it has one.
  claim every id: Text {
    if (old state).held.row((project, id)) is some(was)
        and state.held.row((project, id)) is some(now) {
      every link: NamedLink {
        if was.has_unique_link(link) and (new_name is none or new_name == name_in(link.path)) {
          was.has_target_in(now.saved_targets, sites.of(old state, project), id, link)
        }
      }
    }
  }

  uploads = with_unsaved_links(state, project, new_name)
  lookups = uploads.flat_map(((_, upload)) => lookups_for(upload))
  if lookups.is_empty() { return }
  layout = catalog.layout_for(state, project, lookups, [])

  spec before = state
  spec site = sites.of(state, project)
  prove every row in uploads { is_served(site, layout, row.1) }
  for at, (key, upload) in uploads {
    invariant every other: RowKey {
      identical(state.held.row(other), before.held.row(other))
        or (other.0 == project
          and has_all_saved(site, other.1, before.held.row(other), state.held.row(other)))
    }

    invariant every i in 0..at {
      has_all_saved(
        site,
        uploads[i].0.1,
        before.held.row(uploads[i].0),
        state.held.row(uploads[i].0),
      )
    }

    targets = all_targets(layout, key.1, upload)
    if targets != upload.saved_targets {
      state.held.put(key, Upload { ..upload, saved_targets: targets })
    }
  }
}

// Has each held drawing that has an unsaved link, which ends in this name if one is given.
fn with_unsaved_links(state: State, project: Str, name: Key?) -> List<(RowKey, Upload)> {
  claim every row in result {
    row.0.0 == project and identical(state.held.row(row.0), some(row.1))
  }

  claim every key: RowKey {
    if key.0 == project and state.held.row(key) is some(upload) {
      every link in upload.links {
        if not upload.saved_targets.has(link.name)
            and (name is none or name == name_in(link.path)) {
          any row in result { row.0 == key }
        }
      }
    }
  }

  wanted = name else return state.held.all().under(project).to_list()
  state.held.all_with_key(it => it.unsaved_name, (project, wanted)).to_list()
}

fn lookups_for(upload: Upload) -> List<Lookup> {
  claim every link in upload.links {
    upload.saved_targets.has(link.name)
      or result.has(Lookup { from: upload.file.path, link: link.path })
  }

  upload.unsaved_links().map(link => Lookup { from: upload.file.path, link: link.path })
}

// The target of each of a held drawing's links, saved or not, by the link's name.
fn all_targets(layout: Layout, id: Str, upload: Upload) -> Map<Text, FileId> {
  claim every name, file in upload.saved_targets { result.get(name) == file }
  claim every site: Site {
    if is_served(site, layout, upload) {
      every link: NamedLink {
        if upload.has_unique_link(link) { upload.has_target_in(result, site, id, link) }
      }
    }
  }

  var targets = copy upload.saved_targets
  path = Path.read(upload.file.path)
  for at, link in upload.links {
    invariant every name, file in upload.saved_targets { targets.get(name) == file }
    invariant every name, _ in targets {
      upload.saved_targets.has(name) or any i in 0..at { upload.links[i].name == name }
    }

    invariant every site: Site {
      if is_served(site, layout, upload) {
        every i in 0..at {
          if upload.has_unique_link(upload.links[i]) {
            upload.has_target_in(targets, site, id, upload.links[i])
          }
        }
      }
    }

    if upload.saved_targets.has(link.name) { continue }
    parsed = Link.read(link.path)
    found = layout.resolve_held(id, path, parsed)
    prove every site: Site {
      if is_served(site, layout, upload) {
        every file: Text {
          (found == file) == site.would_open(id, path.keys, link.path, file)
        }
      }
    } by {
      sites.resolves_held_as_site_would(site, layout, id, path, link.path, parsed)
    }

    if found is some(file) { targets[link.name] = file }
  }

  targets
}

// Whether the layout has enough of the project to follow each unsaved link.
spec fn is_served(site: Site, layout: Layout, upload: Upload) -> Bool {
  site.includes(layout) and every link in upload.links {
    upload.saved_targets.has(link.name)
      or site.candidates_are_in(layout, keys_in(upload.file.path), link.path)
  }
}

// Whether it's the same held drawing, with every link's target saved.
spec fn has_all_saved(site: Site, id: Text, before: Upload?, after: Upload?) -> Bool {
  before is some(was) and after is some(now) and now.continues(was) and every link: NamedLink {
    if was.has_unique_link(link) { was.has_target_in(now.saved_targets, site, id, link) }
  }
}
