// A held file stays as it was sent, and each of its links belongs to the first file that it would
// have opened.
part of state

fn check_held_files(before: State, after: State, edit tx: Tx) {
  held_as_sent = after.held.all_changes(before.held, (key, old_row, new_row) => {
    proposal = after.proposals.get(key)
    now = new_row else return proposal?.decision is not none
    if old_row is some(was) { return now.continues(was) }
    not before.proposals.has(key)
      and proposal?.change == :upload(now.file.path)
      and proposal?.by == now.file.author
  })

  kept_held_as_sent = tx.keeps_rule(
    "a held file comes with its proposal, and stays as it is until that's decided",
    held_as_sent,
  )
  proved require kept_held_as_sent

  if not tx.skips_proof {
    proved require every key: RowKey { is_approved_as_held(before, after, key) }
    proved require every key: RowKey { after.keeps_held_targets(before, key) }
    proved require every key: RowKey { after.saves_true_targets(before, key) }
  }
}

// Whether it's the same upload, though more of its links' files may have been saved.
pub fn Upload.continues(self, earlier: Upload) -> Bool {
  @file == earlier.file
    and @links == earlier.links
    and earlier.saved_targets.all((name, file) => @saved_targets.get(name) == file)
}

// Whether the same file is held under this key as before, if any.
pub spec fn State.keeps_held_file(self, before: State, key: RowKey) -> Bool {
  was = before.held.row(key) else return @held.row(key) is none
  @held.row(key) is some(now) and now.continues(was)
}

// Approving an upload stores the very file that was held, with its links.
spec fn is_approved_as_held(before: State, after: State, key: RowKey) -> Bool {
  is_upload = before.proposals.row(key)?.change is some(:upload(_))
  not (is_upload and approves(before, after, key))
    or (before.held.row(key) is some(upload)
      and identical(after.files.row(key), some(upload.file))
      and after.has_just_links(key.0, key.1, upload.links))
}

// Whether the drawing has this link, and no other by its name.
pub spec fn Upload.has_unique_link(self, link: NamedLink) -> Bool {
  @links.has(link) and every other in @links { other.name != link.name or other == link }
}

// Whether `file` is the target of this link of the held drawing `id`.
pub spec fn Upload.belongs_to(self, site: Site, id: Text, link: NamedLink, file: Text) -> Bool {
  if @saved_targets.get(link.name) is some(saved) { return saved == file }
  site.would_open(id, paths.keys_in(@file.path), link.path, file)
}

// Whether `targets` has this link's target, or nothing for it if it has none.
pub spec fn Upload.has_target_in(
  self,
  targets: Map<Text, FileId>,
  site: Site,
  id: Text,
  link: NamedLink,
) -> Bool {
  every file: Text {
    (targets.get(link.name) == file) == @belongs_to(site, id, link, file)
  }
}

// While a drawing is held, a link that has a target keeps it. So that's the first file that it
// would have opened.
pub spec fn State.keeps_held_targets(self, before: State, key: RowKey) -> Bool {
  was = before.held.row(key) else return true
  now = @held.row(key) else return true
  every link: NamedLink {
    every file: Text {
      if was.has_unique_link(link) and was.belongs_to(sites.of(before, key.0), key.1, link, file) {
        now.belongs_to(sites.of(self, key.0), key.1, link, file)
      }
    }
  }
}

// Nor is a file saved for a held link unless it's already its target.
pub spec fn State.saves_true_targets(self, before: State, key: RowKey) -> Bool {
  now = @held.row(key) else return true
  was = before.held.row(key) else return now.saved_targets.is_empty()
  every link: NamedLink {
    if was.has_unique_link(link) and now.saved_targets.has(link.name) {
      was.has_target_in(now.saved_targets, sites.of(before, key.0), key.1, link)
    }
  }
}

// A change is safe for a held link if its target was saved first, or no file of its name came or
// went.
pub proof fn held_targets_stay(before: State, after: State, key: RowKey) {
  spec was_site = sites.of(before, key.0)
  spec now_site = sites.of(after, key.0)

  require after.keeps_held_file(before, key), after.saves_true_targets(before, key)
  require if before.held.row(key) is some(was) and after.held.row(key) is some(now) {
    every link: NamedLink {
      not was.has_unique_link(link)
        or was.has_target_in(now.saved_targets, was_site, key.1, link)
        or sites.have_same_namesakes(was_site, now_site, paths.name_in(link.path))
    }
  }

  claim after.keeps_held_targets(before, key)

  if before.held.row(key) is some(was) and after.held.row(key) is some(now) {
    prove every link: NamedLink {
      if sites.have_same_namesakes(was_site, now_site, paths.name_in(link.path)) {
        every file: Text {
          place = paths.keys_in(was.file.path)
          was_site.would_open(key.1, place, link.path, file)
            == now_site.would_open(key.1, place, link.path, file)
        }
      }
    } by {
      sites.only_namesakes_matter(
        was_site,
        now_site,
        key.1,
        paths.keys_in(was.file.path),
        link.path,
      )
    }
  }
}
