// The terms that a plan's claims use, and the lemmas that prove them. None of this runs.
part of plans

// Whether the plan starts from the project as it is, and loses no file. A new one gets `id`.
pub spec fn Plan.starts_from(self, site: Site, id: Text) -> Bool {
  site.includes(@before)
    and (every file, _ in @before.paths { @after.paths.has(file) })
    and if @upload is some(upload) {
      site.place(id) is none
        and @after.search_folders == @before.search_folders
        and @after.paths.get(id) is some(place)
        and place.is_written(upload.file.path)
        and every file, path in @after.paths { file == id or @before.paths.get(file) == path }
    } else {
      (every file, _ in @after.paths { @before.paths.has(file) })
        and every file: Text { @before.paths.has(file) or site.place(file) is none }
    }
}

// Whether the project has become what the plan shows, and is otherwise as it was.
pub spec fn Plan.leads_to(self, before: Site, after: Site) -> Bool {
  after.includes(@after) and every file: Text {
    @after.paths.has(file) or after.place(file) == before.place(file)
  }
}

// Whether its effects have just the stored links that carrying it out would harm, in the whole
// project. The rest of its effects are on a new drawing's own links.
pub spec fn Plan.foresees(self, state: State, project: Text, after: Site) -> Bool {
  before = sites.of(state, project)
  (every effect in @effects {
    before.place(effect.reference.drawing) is none
      or (catalog.is_stored(state, project, effect.reference) and effect.is_true_of(before, after))
  })
    and every link: Reference {
      every owner: Text {
        if catalog.is_stored(state, project, link) and sites.harms(before, after, link, owner) {
          any effect in @effects { effect.reference == link }
        }
      }
    }
}

// The same, for whichever project carrying it out could leave.
pub spec fn Plan.is_complete(self, state: State, project: Text) -> Bool {
  opaque
  every after: Site {
    if @leads_to(sites.of(state, project), after) { @foresees(state, project, after) }
  }
}

// Whether the plan has every file that could get in the way of one of its suggestions.
pub spec fn Plan.has_rivals(self, site: Site) -> Bool {
  every effect in @effects {
    if effect.outcome.is_harmful {
      site.rivals_are_in(@after, effect.reference.drawing, effect.reference.path, effect.target)
    }
  }
}

// The row is as it was, or has only been given the path that the plan has for it.
pub spec fn Plan.has_placed(self, before: Files, after: Files, project: Text, key: RowKey) -> Bool {
  identical(after.row(key), before.row(key))
    or (key.0 == project
      and before.row(key) is some(old_file)
      and after.row(key) is some(file)
      and identical(file, File { ..old_file, path: file.path })
      and @after.paths.get(key.1) is some(path)
      and path.is_written(file.path))
}

// The row is as it was, or is a new repair for a harmed link, with that link's target.
spec fn Plan.has_opened_at_most(
  self,
  before: store.Table<LinkKey, Repair>,
  after: store.Table<LinkKey, Repair>,
  project: Text,
  key: LinkKey,
) -> Bool {
  identical(after.row(key), before.row(key))
    or (before.row(key) is none and key.0 == project and any effect in @effects {
      effect.outcome.is_harmful
        and effect.reference.drawing == key.1
        and effect.reference.name == key.2
        and after.row(key)?.target == effect.target
    })
}

spec fn has_repair_if_harmed(
  repairs: store.Table<LinkKey, Repair>,
  project: Str,
  effect: Effect,
) -> Bool {
  not effect.outcome.is_harmful
    or repairs.row((project, effect.reference.drawing, effect.reference.name)) is not none
}

// Once a move's plan is carried out, the rows are as that move says.
pub proof fn move_is_obeyed(plan: Plan, move: Move, before: State, after: State, project: Text) {
  require plan.upload is none, move.turns(plan.before, plan.after)
  require sites.of(before, project).includes(plan.before),
    sites.of(after, project).includes(plan.after)
  require every key: RowKey { plan.has_placed(before.files, after.files, project, key) }
  claim every key: RowKey {
    if before.files.row(key) is some(was) {
      after.files.row(key) is some(now)
        and (now.path == was.path or (key.0 == project and move.rewrites(was.path, now.path)))
    }
  }

  claim paths.are_same(
    sites.of(after, project).search_folders,
    move.search_folders else sites.of(before, project).search_folders,
  )
}

// A move is tried on the whole layout, and on every link.
proof fn move_is_complete(plan: Plan, state: State, project: Text, links: [Reference]) {
  require plan.upload is none, plan.starts_from(sites.of(state, project), "")
  require effects.are_exact(plan.effects, links, plan.before, plan.after)
  require every link in links { catalog.is_stored(state, project, link) }
  require every key: LinkKey { key.0 != project or catalog.is_listed(state, key, links) }
  claim plan.is_complete(state, project)

  spec site = sites.of(state, project)
  prove every link: Reference {
    if catalog.is_stored(state, project, link) { links.has(link) }
  }

  prove every next: Site {
    if plan.leads_to(site, next) { plan.foresees(state, project, next) }
  }
}

// A new file is only tried on the links that would look for a file at its path, and it makes no
// difference to the rest.
proof fn upload_is_complete(
  plan: Plan,
  state: State,
  project: Text,
  id: Text,
  at_risk: [Reference],
  captures: [Effect],
  own_effects: [Effect],
) {
  spec site = sites.of(state, project)

  require plan.upload is not none, plan.starts_from(site, id)
  require plan.effects == captures + own_effects
  require effects.are_exact(captures, at_risk, plan.before, plan.after)
  require every effect in own_effects { effect.reference.drawing == id }
  require every link in at_risk {
    catalog.is_stored(state, project, link)
      and plan.before.paths.has(link.drawing)
      and site.is_served_by(plan.before, link.drawing, link.path)
  }

  require every link: Reference {
    if catalog.is_stored(state, project, link)
        and site.looks_at(site.place(link.drawing), link.path, plan.after.paths[id].keys) {
      at_risk.has(link)
    }
  }

  claim plan.is_complete(state, project)

  prove every next: Site {
    if plan.leads_to(site, next) { plan.foresees(state, project, next) }
  } by {
    prove every file: Text { file == id or next.place(file) == site.place(file) }
    prove next.place(id) == plan.after.paths[id].keys
    prove paths.are_same(site.search_folders, next.search_folders)
    prove every link in at_risk {
      every file: Text {
        place = plan.before.paths[link.drawing].keys
        if file != id and next.is_candidate(file, place, link.path) {
          site.is_candidate(file, place, link.path)
        }
      }
    }

    prove every link in at_risk { next.is_served_by(plan.after, link.drawing, link.path) }
    prove every link: Reference {
      if not site.looks_at(site.place(link.drawing), link.path, plan.after.paths[id].keys)
          and link.drawing != id {
        every owner: Text { not sites.harms(site, next, link, owner) }
      }
    } by {
      sites.only_where_it_looks_matters(site, next, link.drawing, link.path)
    }
  }
}

// Whether the layout is ready for the upload's own links, and for those that it could capture.
spec fn is_ready_for_upload(
  site: Site,
  part: Layout,
  id: Text,
  upload: Upload,
  at_risk: [Reference],
) -> Bool {
  new = NewFile { id, path: upload.file.path }
  site.includes(part)
    and (every link in upload.links {
      suggestions.is_ready(site, new, part, id, link.path, upload.saved_targets.get(link.name))
    })
    and every link in at_risk {
      suggestions.is_ready(site, new, part, link.drawing, link.path, link.repair_target)
    }
}

// A captured link with no repair ends in its target's name. The layout was given the other targets.
proof fn upload_has_rivals(
  plan: Plan,
  site: Site,
  id: Text,
  upload: Upload,
  at_risk: [Reference],
  captures: [Effect],
  own_effects: [Effect],
) {
  spec new = NewFile { id, path: upload.file.path }

  require identical(plan.upload, some(upload)), plan.starts_from(site, id)
  require plan.effects == captures + own_effects
  require is_ready_for_upload(site, plan.before, id, upload, at_risk)
  require every effect in captures {
    at_risk.has(effect.reference) and effect.has_target_from(plan.before)
  }

  require every effect in own_effects {
    effect.reference.drawing == id
      and suggestions.is_ready(site, new, plan.before, id, effect.reference.path, effect.target)
  }

  claim plan.has_rivals(site)

  prove paths.are_written(plan.after.search_folders, site.search_folders)
  prove every file, path in plan.after.paths { suggestions.place_of(site, new, file) == path.keys }

  prove every effect in plan.effects {
    if effect.outcome.is_harmful {
      site.rivals_are_in(plan.after, effect.reference.drawing, effect.reference.path, effect.target)
    }
  } by {
    spec link = effect.reference
    if plan.after.paths.has(link.drawing)
        and plan.after.paths.has(effect.target)
        and not suggestions.is_ready(
          site, new, plan.before, link.drawing, link.path, effect.target,
        ) {
      // It had no repair, so it opened its target, and has that file's name.
      prove at_risk.has(link)
        and effect.has_target_from(plan.before)
        and link.repair_target != effect.target
      sites.rivals_are_candidates(
        site, plan.after, link.drawing, link.path, effect.target, link.path,
      )
    }
  }
}

// Carrying out a plan only disturbs those held links whose targets it has saved first.
proof fn held_links_are_safe(plan: Plan, before: State, after: State, project: Text, id: Text) {
  spec site = sites.of(before, project)

  require plan.starts_from(site, id), plan.leads_to(site, sites.of(after, project))
  require after.differs_only_in(before, project)
  require every key: RowKey {
    after.keeps_held_file(before, key) and after.saves_true_targets(before, key)
  }

  require every drawing: Text {
    if before.held.row((project, drawing)) is some(was)
        and after.held.row((project, drawing)) is some(now) {
      every link: NamedLink {
        if was.has_unique_link(link)
            and (plan.upload is none or plan.after.paths[id].name() == name_in(link.path)) {
          was.has_target_in(now.saved_targets, site, drawing, link)
        }
      }
    }
  }

  claim every key: RowKey { after.keeps_held_targets(before, key) }

  if plan.upload is not none {
    spec next = sites.of(after, project)
    prove every file: Text { file == id or next.place(file) == site.place(file) }
  }

  prove every key: RowKey { after.keeps_held_targets(before, key) } by {
    held_targets_stay(before, after, key)
  }
}
