// Keeps track of which file each link of a held drawing belongs to.
import ./catalog { Lookup }
import ./paths { Key, Link, Path }
import ./state { RowKey, State, Upload }

// A held link with no saved file belongs to the one that it would open now. Call this to save that
// just before files are added or moved, so that the change can't harm it unseen, whichever version
// left it unsaved. If all that will change is one new file, `new_name` is its name.
pub fn save_targets(edit state: State, project: Str, new_name: Key?) {
  claim every key: RowKey {
    key.0 == project or identical(state.held.row(key), (old state).held.row(key))
  }

  claim every key: RowKey { state.keeps_held(old state, key) }

  uploads: List<(RowKey, Upload)> = if new_name is some(name) {
    state.held.all_with_key(it => it.missing_name, (project, name)).to_list()
  } else {
    state.held.all().under(project).to_list()
  }

  missing = uploads.flat_map(((_, upload)) => {
    upload.loose_links().map(link => Lookup { from: upload.file.path, link: link.path })
  })

  if missing.is_empty() { return }
  layout = catalog.layout_for(state, project, missing, [])

  // Each is put back under its own key.
  prove every row in uploads { identical(state.held.row((project, row.0.1)), some(row.1)) }
  for ((_, id), upload) in uploads {
    var reached = copy upload.reached
    path = Path.read(upload.file.path)
    for link in upload.loose_links() {
      invariant every name, file in upload.reached { reached.get(name) == file }

      if layout.resolve_held(id, path, Link.read(link.path)) is some(file) {
        reached[link.name] = file
      }
    }

    if reached.size > upload.reached.size {
      state.held.put((project, id), Upload { ..upload, reached })
    }
  }
}
