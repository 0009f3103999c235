// When a Layout has enough of a project's files to stand in for all of them. The terms come first,
// and then the lemmas.
part of sites

pub spec fn Site.has_file(self, id: Text, path: Path) -> Bool {
  @files.row((@project, id)) is some(file) and path.is_written(file.path)
}

// Whether the layout has this project's search folders, and some of its files in their places.
pub spec fn Site.includes(self, part: Layout) -> Bool {
  (every id, path in part.paths { @has_file(id, path) })
    and paths.are_written(part.search_folders, @search_folders)
}

// Whether the layout has the file of this name that's in this folder, if there is one.
pub spec fn Site.is_known_at(self, part: Layout, folder: [[u8]], name: [u8]) -> Bool {
  every id: Text {
    if @has_at(id, folder, name) { part.paths.has(id) }
  }
}

// A link's candidates are the files at the places where it looks, and also any of its name that's
// beside its drawing, since that one would get in the way if the name alone were suggested.
pub spec fn Site.is_candidate(self, id: Text, from: [[u8]], link: Str) -> Bool {
  @looks_at(from, link, @place(id))
    or (from.size > 0 and @has_at(id, from[..from.size - 1], name_in(link)))
}

pub spec fn Site.candidates_are_in(self, part: Layout, from: [[u8]], link: Str) -> Bool {
  every id: Text {
    if @is_candidate(id, from, link) { part.paths.has(id) }
  }
}

// Whether the layout has enough of the project to follow this link of one of its drawings.
pub spec fn Site.is_served_by(self, part: Layout, drawing: Text, link: Str) -> Bool {
  @includes(part)
    and if part.paths.get(drawing) is some(path) { @candidates_are_in(part, path.keys, link) }
}

// Whether the layout has each file that a drawing at `from` could open by the name of `to` alone.
pub spec fn Site.can_follow_name(self, part: Layout, from: [[u8]], to: [[u8]]) -> Bool {
  if from.size == 0 or to.size == 0 { return true }
  name = to[to.size - 1]
  @is_known_at(part, from[..from.size - 1], name)
    and every folder in part.search_folders { @is_known_at(part, folder.keys, name) }
}

// Whether the layout has the files that could get in the way of a suggestion for this link. Only a
// bare one has any, since it may be given its target's name alone.
pub spec fn Site.rivals_are_in(self, part: Layout, drawing: Text, link: Str, target: Text) -> Bool {
  from = part.paths.get(drawing) else return true
  to = part.paths.get(target) else return true
  not paths.is_bare(link) or @can_follow_name(part, from.keys, to.keys)
}

// Whether the link opens `file` in every project that the layout has enough of.
pub spec fn opens_in_every_site(part: Layout, drawing: Text, link: Str, file: Text?) -> Bool {
  part.paths.has(drawing) and every site: Site {
    if site.is_served_by(part, drawing, link) {
      every id: Text { site.opens(drawing, link, id) == (file == id) }
    }
  }
}

// Whether the layout has the same file at this place as the project, and there's at most one.
spec fn Site.agrees_at(self, part: Layout, folder: [Key], name: Key) -> Bool {
  (every id: Text {
    @has_at(id, folder, name) == (part.paths.get(id) is some(path) and is_at(path, folder, name))
  })
    and every one: Text {
      every other: Text {
        if @has_at(one, folder, name) and @has_at(other, folder, name) { one == other }
      }
    }
}

proof fn same_files_at(site: Site, part: Layout, folder: [Key], name: Key) {
  require site.includes(part), site.is_known_at(part, folder, name)
  claim site.agrees_at(part, folder, name)
}

// A layout with every file that a link could open resolves it as the whole project does.
pub proof fn resolves_as_site_does(site: Site, part: Layout, drawing: Text, text: Str, link: Link) {
  require link.is_written(text)
  require site.is_served_by(part, drawing, text), part.paths.has(drawing)
  claim if part.resolve(drawing, link) returns found {
    every id: Text { (found?.file == id) == site.opens(drawing, text, id) }
  }

  spec name = link.name
  spec own = part.paths[drawing]

  // Both have the same search folders, with the same files of this name in them.
  prove every i, folder in site.search_folders { keys_in(folder) == part.search_folders[i].keys }
  prove every folder in part.search_folders { site.agrees_at(part, folder.keys, name) }

  if link.named_from(own.folder()) is some(folder) { same_files_at(site, part, folder, name) }
  if part.resolve(drawing, link) returns found {
    prove link.folder_from(own.folder()) == link.named_from(own.folder())
    if found is some(hit) and hit.via is :path {
      // The project has that file where the link points, too.
      prove link.named_from(own.folder()) is some(folder) and site.has_at(hit.file, folder, name)
    } else {
      prove if link.named_from(own.folder()) is some(folder) { site.has_none_at(folder, name) }
      if found is some(hit) {
        prove every i, folder in part.search_folders {
          if is_at(part.paths[hit.file], folder.keys, name)
              and part.has_none_in(part.search_folders[..i], name) {
            site.has_at(hit.file, keys_in(site.search_folders[i]), name)
              and every j in 0..i { site.has_none_at(keys_in(site.search_folders[j]), name) }
          }
        }
      }
    }
  }
}

// The same, for code that has only the layout, and doesn't know which project it's part of.
pub proof fn resolves_as_every_site_does(part: Layout, drawing: Text, text: Str, link: Link) {
  require link.is_written(text), part.paths.has(drawing)
  claim if part.resolve(drawing, link) returns found {
    opens_in_every_site(part, drawing, text, found?.file)
  }

  if part.resolve(drawing, link) returns found {
    prove every site: Site {
      if site.is_served_by(part, drawing, text) {
        every id: Text { site.opens(drawing, text, id) == (found?.file == id) }
      }
    } by {
      resolves_as_site_does(site, part, drawing, text, link)
    }
  }
}

// A layout with every file that a held link could open resolves it as the whole project would.
pub proof fn resolves_held_as_site_would(
  site: Site,
  part: Layout,
  drawing: Text,
  place: Path,
  text: Str,
  link: Link,
) {
  require link.is_written(text), place.keys.size > 0
  require site.includes(part), site.candidates_are_in(part, place.keys, text)
  claim if part.resolve_held(drawing, place, link) returns found {
    every id: Text {
      (found == id) == site.would_open(drawing, place.keys, text, id)
    }
  }

  spec name = link.name
  prove every i, folder in site.search_folders { keys_in(folder) == part.search_folders[i].keys }
  prove every folder in part.search_folders { site.agrees_at(part, folder.keys, name) }
  if link.named_from(place.folder()) is some(folder) { same_files_at(site, part, folder, name) }
}

// A layout that can follow any link with the target's name has all that could get in its way.
pub proof fn rivals_are_candidates(
  site: Site,
  part: Layout,
  drawing: Text,
  link: Str,
  target: Text,
  other: Str,
) {
  require paths.are_written(part.search_folders, site.search_folders)
  require part.paths.get(drawing) is some(own) and site.candidates_are_in(part, own.keys, other)
  require part.paths.get(target) is some(path) and path.keys.last() == name_in(other)
  claim site.rivals_are_in(part, drawing, link, target)
}
