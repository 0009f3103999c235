// The repairs that a drawing's new revision opens and closes.
import ./catalog { FollowedLink }
import ./effects { Reference }
import ./history
import ./layout { FileId }
import ./state { LinkKey, Repair, State }

// Call this once the revision is saved. Each of its links is left with a repair just if it doesn't
// open the file that it has to. A repair whose link was dropped stays as it is.
pub fn update(edit state: State, project: Str, drawing: Str, now: Moment) {
  claim every key: LinkKey {
    if key.0 == project and key.1 == drawing {
      is_judged(old state, key, state.repairs.row(key))
    } else {
      identical(state.repairs.row(key), (old state).repairs.row(key))
    }
  }

  spec before = state
  followed = catalog.follow_links(state, project, drawing)
  for at, FollowedLink { link, found } in followed {
    invariant every key: LinkKey {
      identical(state.repairs.row(key), before.repairs.row(key))
        or (key.0 == project
          and key.1 == drawing
          and is_judged(before, key, state.repairs.row(key)))
    }

    invariant every i in 0..at {
      key: LinkKey = (project, drawing, followed[i].link.name)
      is_judged(before, key, state.repairs.row(key))
    }

    key: LinkKey = (project, drawing, link.name)
    target = required_target(state, key, link) else continue
    if found?.file == target {
      if link.repair_target is not none { state.repairs.remove(key) }
    } else if link.repair_target != target {
      state.repairs.put(key, Repair { target, proposal: none, opened: now })
    }
  }
}

// The file that a link of the new revision has to open, if any. A restored link's own past comes
// before the repair that's open under its name, and an uploaded one's comes after it.
fn required_target(state: State, key: LinkKey, link: Reference) -> FileId? {
  if state.links.get(key)?.is_relinked == true {
    link.repair_target
  } else if state.file(key.0, key.1).restored_from is not none {
    history.remembered_target(state, key, link.path) else link.repair_target
  } else {
    link.repair_target else history.remembered_target(state, key, link.path)
  }
}

// Whether `repair` is the one that the link should be left with. `state` has the new revision, and
// the repairs from before it.
spec fn is_judged(state: State, key: LinkKey, repair: Repair?) -> Bool {
  if state.repairs.row(key) is none or state.overrules(state, key) {
    every file: Text { (repair?.target == file) == state.has_lost(key, file) }
  } else if state.is_correct(key) {
    repair is none
  } else {
    identical(repair, state.repairs.row(key))
  }
}
