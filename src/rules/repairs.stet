// A link that's harmed gets a repair, which stays open until it's mended.
part of state

fn check_repairs(before: State, after: State, edit tx: Tx) {
  stays_open = after.repairs.all_changes(before.repairs, (key, old_repair, new_repair) => {
    repair = old_repair else return true
    target = target_in_restored_revision(before, after, key) else repair.target
    replacement = new_repair else return is_mended(before, after, key, target)
    replacement.target == target and target != repair.target
  })

  tx.guard_rule(
    "a repair stays as it is until its drawing comes with a correct link, or another file's is restored",
    stays_open,
  )

  if not tx.skips_proof {
    proved require every project: Text { after.has_repairs_for_harm(before, project) }
    proved require every key: LinkKey { after.keeps_repair(before, key) }
  }
}

pub spec fn State.opens(self, key: LinkKey, file: Text) -> Bool {
  @links.row(key) is some(link) and sites.of(self, key.0).opens(key.1, link.path, file)
}

spec fn State.belongs_to(self, key: LinkKey, file: Text) -> Bool {
  if @repairs.row(key) is some(repair) { repair.target == file } else { @opens(key, file) }
}

// Whether the link awaits repair, and opens its target.
pub spec fn State.is_correct(self, key: LinkKey) -> Bool {
  @repairs.row(key) is some(repair) and @opens(key, repair.target)
}

// Whether each link that's been harmed has a repair, which leads to the file that it belongs to,
// and no other stored link has been given one, unless it's an old link that has come back.
pub spec fn State.has_repairs_for_harm(self, before: State, project: Text) -> Bool {
  (was, now) = (sites.of(before, project), sites.of(self, project))
  every link: Reference {
    if catalog.is_stored(before, project, link) and was.place(link.drawing) is not none {
      key: LinkKey = (project, link.drawing, link.name)
      target = @repairs.row(key)?.target
      every owner: Text {
        if sites.harms(was, now, link, owner) {
          target == owner
        } else {
          target != owner or link.repair_target == owner or @comes_back_without(before, key, owner)
        }
      }
    }
  }
}

// Whether a repair is as it was, or has closed with a new revision whose link opens its target. If
// a restore overrules it, `restored_link_keeps_its_file` says what takes its place.
pub spec fn State.keeps_repair(self, before: State, key: LinkKey) -> Bool {
  repair = before.repairs.row(key) else return true
  if @judges_afresh(before, key) { return true }
  if @repairs.row(key) is not none { return identical(@repairs.row(key), before.repairs.row(key)) }
  was = before.files.row((key.0, key.1)) else return false
  @files.row((key.0, key.1)) is some(now)
    and now.revision > was.revision
    and @opens(key, repair.target)
}

// If this change restores the link, and it isn't relinked, the file that it belonged to then.
fn target_in_restored_revision(before: State, after: State, key: LinkKey) -> FileId? {
  (project, id, name) = key
  if not is_revised(before, after, (project, id)) or (try after.links.get(key)).is_relinked {
    return none
  }

  number = try after.file(project, id).restored_from
  try before.revisions.read((project, id, number), revision => revision.links.get(name)?.target)
}

// This follows the link through the files' index, and not through a Layout as the routes do, so
// that one slip can't fool both.
fn is_mended(before: State, after: State, key: LinkKey, target: Str) -> Bool {
  (project, id, _) = key
  drawing = after.file(project, id)
  if drawing.revision <= before.file(project, id).revision { return false }
  link = Link.read(after.links.get(key)?.path else return false)
  var folders = after.project(project).search_folders.map(folder => Path.read(folder).keys)
  if link.folder_from(Path.read(drawing.path).folder()) is some(folder) {
    folders.insert(0, folder)
  }

  for folder in folders {
    place = paths.sort_key(folder) + paths.sort_key([link.name])
    if after.files.find(it => it.path, (project, place)) is some(((_, found), _)) {
      return found == target
    }
  }

  false
}
