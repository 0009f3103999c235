// What a stored link opens, said directly of a project's rows. Only claims use this. The code works
// on a Layout, often of just a few files, and is proved to give these answers.
import ./effects { Reference }
import ./layout { is_at, Layout }
import ./paths { FolderPath, folder_in, Key, keys_in, Link, name_in, Path }
import ./state { Files, State }

// All that decides which files a project's links open.
pub data Site { project: Text, files: Files, search_folders: List<FolderPath> }

pub spec fn of(state: State, project: Text) -> Site {
  search_folders: List<FolderPath> = state.projects.row(project)?.search_folders else []
  Site { project, files: state.files, search_folders }
}

// The keys of a file's path, or none if the project has no such file.
pub spec fn Site.place(self, id: Text) -> [[u8]]? {
  file = try @files.row((@project, id))
  keys_in(file.path)
}

pub spec fn Site.has_at(self, id: Text, folder: [[u8]], name: [u8]) -> Bool {
  @place(id) is some(keys)
    and keys.size > 0
    and keys[..keys.size - 1] == folder
    and keys[keys.size - 1] == name
}

pub spec fn Site.has_none_at(self, folder: [[u8]], name: [u8]) -> Bool {
  every id: Text { not @has_at(id, folder, name) }
}

// Whether a link in `drawing` opens the file `id`: by its path, or else by its name in the first
// search folder that has it.
pub spec fn Site.opens(self, drawing: Text, link: Str, id: Text) -> Bool {
  opaque
  keys = @place(drawing) else return false
  if keys.size == 0 { return false }
  if folder_in(link, keys[..keys.size - 1]) is some(folder)
      and not @has_none_at(folder, name_in(link)) {
    return @has_at(id, folder, name_in(link))
  }

  any i, folder in @search_folders {
    @has_at(id, keys_in(folder), name_in(link))
      and every j in 0..i { @has_none_at(keys_in(@search_folders[j]), name_in(link)) }
  }
}

// The same for a held drawing, if it were at `place`. It counts among the files, in place of any
// that's there.
pub spec fn Site.would_open(self, drawing: Text, place: [[u8]], link: Str, id: Text) -> Bool {
  opaque
  if place.size == 0 { return false }
  name = name_in(link)
  if folder_in(link, place[..place.size - 1]) is some(folder)
      and not @would_be_empty(place, folder, name) {
    return @would_have(drawing, place, id, folder, name)
  }

  any i, folder in @search_folders {
    @would_have(drawing, place, id, keys_in(folder), name)
      and every j in 0..i { @would_be_empty(place, keys_in(@search_folders[j]), name) }
  }
}

spec fn is_place(place: [[u8]], folder: [[u8]], name: [u8]) -> Bool {
  place.size > 0 and place[..place.size - 1] == folder and place[place.size - 1] == name
}

spec fn Site.would_have(
  self,
  drawing: Text,
  place: [[u8]],
  id: Text,
  folder: [[u8]],
  name: [u8],
) -> Bool {
  if is_place(place, folder, name) { id == drawing } else { @has_at(id, folder, name) }
}

spec fn Site.would_be_empty(self, place: [[u8]], folder: [[u8]], name: [u8]) -> Bool {
  not is_place(place, folder, name) and @has_none_at(folder, name)
}

pub spec fn Site.has_file(self, id: Text, path: Path) -> Bool {
  @files.row((@project, id)) is some(file) and path.is_written(file.path)
}

// Whether the layout has this project's search folders, and some of its files in their places.
pub spec fn Site.includes(self, part: Layout) -> Bool {
  (every id, path in part.paths { @has_file(id, path) })
    and paths.are_written(part.search_folders, @search_folders)
}

pub spec fn Site.is_named(self, id: Text, name: [u8]) -> Bool {
  @place(id) is some(keys) and keys.size > 0 and keys[keys.size - 1] == name
}

pub spec fn Site.is_inside(self, id: Text, folder: [[u8]]) -> Bool {
  @place(id) is some(keys) and paths.encloses(folder, keys)
}

// Whether the file has this name, and is in a search folder.
pub spec fn Site.is_searched(self, id: Text, name: [u8]) -> Bool {
  any folder in @search_folders { @has_at(id, keys_in(folder), name) }
}

// Whether the file has the link's name, and is beside a drawing at `place` or where the link's path
// leads from there.
pub spec fn Site.is_on_path(self, id: Text, place: [[u8]], link: Str) -> Bool {
  if place.size == 0 { return false }
  start = place[..place.size - 1]
  @has_at(id, start, name_in(link))
    or (folder_in(link, start) is some(folder) and @has_at(id, folder, name_in(link)))
}

// Whether this link could open the file from a drawing at `place`, or its name alone could.
pub spec fn Site.is_candidate(self, id: Text, place: [[u8]], link: Str) -> Bool {
  @is_on_path(id, place, link) or @is_searched(id, name_in(link))
}

pub spec fn Site.candidates_are_in(self, part: Layout, place: [[u8]], link: Str) -> Bool {
  every id: Text {
    if @is_candidate(id, place, link) { part.paths.has(id) }
  }
}

// Whether the layout has enough of the project to follow this link of one of its drawings.
pub spec fn Site.is_served_by(self, part: Layout, drawing: Text, link: Str) -> Bool {
  @includes(part)
    and if part.paths.get(drawing) is some(path) { @candidates_are_in(part, path.keys, link) }
}

// Whether the layout has the file of this name that's in this folder, if there is one.
pub spec fn Site.is_known_at(self, part: Layout, folder: [[u8]], name: [u8]) -> Bool {
  every id: Text {
    if @has_at(id, folder, name) { part.paths.has(id) }
  }
}

// Whether the layout has the files that could get in the way of a suggestion for this link. Only a
// bare one has any, since it may be given its target's name alone.
pub spec fn Site.rivals_are_in(self, part: Layout, drawing: Text, link: Str, target: Text) -> Bool {
  if paths.is_bare(link)
      and part.paths.get(drawing) is some(own)
      and own.keys.size > 0
      and part.paths.get(target) is some(path)
      and path.keys.size > 0 {
    @is_known_at(part, own.folder(), path.name())
      and every folder in part.search_folders { @is_known_at(part, folder.keys, path.name()) }
  } else {
    true
  }
}

// Whether a link in `drawing` looks for its file at this place, by its path or by a search.
pub spec fn Site.looks_at(self, drawing: Text, link: Str, place: [[u8]]?) -> Bool {
  keys = place else return false
  keys.size > 0
    and keys[keys.size - 1] == name_in(link)
    and (@points_to(drawing, link, keys[..keys.size - 1]) or @searches(keys[..keys.size - 1]))
}

pub spec fn Site.points_to(self, drawing: Text, link: Str, folder: [[u8]]) -> Bool {
  @place(drawing) is some(keys)
    and keys.size > 0
    and folder_in(link, keys[..keys.size - 1]) == folder
}

pub spec fn Site.searches(self, folder: [[u8]]) -> Bool {
  any listed in @search_folders { keys_in(listed) == folder }
}

// Whether a change harms a link that belongs to `owner`: it comes to open another file, or none. A
// link belongs to the target of its open repair, or else to the file that it opens.
pub spec fn harms(before: Site, after: Site, link: Reference, owner: Text) -> Bool {
  (drawing, path) = (link.drawing, link.path)
  before.place(drawing) is not none
    and (if link.repair_target is some(target) {
      target == owner
    } else {
      before.opens(drawing, path, owner)
    })
    and not after.opens(drawing, path, owner)
    and any id: Text {
      before.opens(drawing, path, id) != after.opens(drawing, path, id)
    }
}

// Whether a link's drawing and the search folders are where they were, and no file has come to or
// gone from a place where it looks.
pub spec fn are_alike_for(before: Site, after: Site, drawing: Text, link: Str) -> Bool {
  before.place(drawing) == after.place(drawing)
    and paths.are_same(before.search_folders, after.search_folders)
    and every id: Text {
      before.place(id) == after.place(id)
        or not (before.looks_at(drawing, link, before.place(id))
          or before.looks_at(drawing, link, after.place(id)))
    }
}

// No other file matters to a link.
pub proof fn only_candidates_matter(before: Site, after: Site, drawing: Text, link: Str) {
  require are_alike_for(before, after, drawing, link)
  claim every id: Text {
    before.opens(drawing, link, id) == after.opens(drawing, link, id)
  }

  spec name = name_in(link)
  prove every folder in before.search_folders { are_alike_at(before, after, keys_in(folder), name) }
  if before.place(drawing) is some(keys)
      and keys.size > 0
      and folder_in(link, keys[..keys.size - 1]) is some(folder) {
    prove are_alike_at(before, after, folder, name)
  }
}

pub spec fn are_alike(before: Site, after: Site) -> Bool {
  paths.are_same(before.search_folders, after.search_folders)
    and every id: Text { before.place(id) == after.place(id) }
}

pub spec fn is_harmless(before: Site, after: Site) -> Bool {
  every link: Reference {
    every owner: Text { not harms(before, after, link, owner) }
  }
}

pub proof fn staying_is_harmless(before: Site, after: Site) {
  require are_alike(before, after)
  claim is_harmless(before, after)

  // Each link opens what it did.
  prove every link: Reference {
    every owner: Text { not harms(before, after, link, owner) }
  } by {
    only_candidates_matter(before, after, link.drawing, link.path)
  }
}

spec fn are_alike_at(before: Site, after: Site, folder: [[u8]], name: [u8]) -> Bool {
  before.has_none_at(folder, name) == after.has_none_at(folder, name) and every id: Text {
    before.has_at(id, folder, name) == after.has_at(id, folder, name)
  }
}

// Whether the link opens `file` in every project that the layout has enough of.
pub spec fn all_open(part: Layout, drawing: Text, link: Str, file: Text?) -> Bool {
  part.paths.has(drawing) and every site: Site {
    if site.is_served_by(part, drawing, link) {
      every id: Text { site.opens(drawing, link, id) == (file == id) }
    }
  }
}

pub proof fn parts_are_enough(part: Layout, drawing: Text, text: Str, link: Link) {
  require link.is_written(text), part.paths.has(drawing)
  claim if part.resolve(drawing, link) returns found { all_open(part, drawing, text, found?.file) }

  if part.resolve(drawing, link) returns found {
    prove every site: Site {
      if site.is_served_by(part, drawing, text) {
        every id: Text { site.opens(drawing, text, id) == (found?.file == id) }
      }
    } by {
      part_is_enough(site, part, drawing, text, link)
    }
  }
}

// A layout with every file that a link could open resolves it as the whole project does.
pub proof fn part_is_enough(site: Site, part: Layout, drawing: Text, text: Str, link: Link) {
  require link.is_written(text)
  require site.is_served_by(part, drawing, text), part.paths.has(drawing)
  claim if part.resolve(drawing, link) returns found {
    every id: Text { (found?.file == id) == site.opens(drawing, text, id) }
  }

  spec name = link.name
  spec own = part.paths[drawing]

  // Both have the same search folders, with the same files of this name in them.
  prove every i, folder in site.search_folders { keys_in(folder) == part.search_folders[i].keys }
  prove every folder in part.search_folders { site.agrees_at(part, folder.keys, name) }

  if link.named_from(own.folder()) is some(folder) { same_files_at(site, part, folder, name) }
  if part.resolve(drawing, link) returns found {
    prove link.folder_from(own.folder()) == link.named_from(own.folder())
    if found is some(hit) and hit.via is :path {
      // The project has that file where the link points, too.
      prove link.named_from(own.folder()) is some(folder) and site.has_at(hit.file, folder, name)
    } else {
      prove if link.named_from(own.folder()) is some(folder) { site.has_none_at(folder, name) }
      if found is some(hit) {
        prove every i, folder in part.search_folders {
          if is_at(part.paths[hit.file], folder.keys, name)
              and part.has_none_in(part.search_folders[..i], name) {
            site.has_at(hit.file, keys_in(site.search_folders[i]), name)
              and every j in 0..i { site.has_none_at(keys_in(site.search_folders[j]), name) }
          }
        }
      }
    }
  }
}

// Whether the layout has the same file at this place as the project, and there's at most one.
spec fn Site.agrees_at(self, part: Layout, folder: [Key], name: Key) -> Bool {
  (every id: Text {
    @has_at(id, folder, name) == (part.paths.get(id) is some(path) and is_at(path, folder, name))
  })
    and every one: Text {
      every other: Text {
        if @has_at(one, folder, name) and @has_at(other, folder, name) { one == other }
      }
    }
}

proof fn same_files_at(site: Site, part: Layout, folder: [Key], name: Key) {
  require site.includes(part), site.is_known_at(part, folder, name)
  claim site.agrees_at(part, folder, name)
}

// A layout that can follow any link with the target's name has all that could get in its way.
pub proof fn rivals_are_candidates(
  site: Site,
  part: Layout,
  drawing: Text,
  link: Str,
  target: Text,
  other: Str,
) {
  require paths.are_written(part.search_folders, site.search_folders)
  require part.paths.get(drawing) is some(own) and site.candidates_are_in(part, own.keys, other)
  require part.paths.get(target) is some(path) and path.keys.last() == name_in(other)
  claim site.rivals_are_in(part, drawing, link, target)
}

// A layout with every file that a held link could open resolves it as the whole project would.
pub proof fn part_is_enough_if_held(
  site: Site,
  part: Layout,
  drawing: Text,
  place: Path,
  text: Str,
  link: Link,
) {
  require link.is_written(text), place.keys.size > 0
  require site.includes(part), site.candidates_are_in(part, place.keys, text)
  claim if part.resolve_held(drawing, place, link) returns found {
    every id: Text {
      (found == id) == site.would_open(drawing, place.keys, text, id)
    }
  }

  spec name = link.name
  prove every i, folder in site.search_folders { keys_in(folder) == part.search_folders[i].keys }
  prove every folder in part.search_folders { site.agrees_at(part, folder.keys, name) }
  if link.named_from(place.folder()) is some(folder) { same_files_at(site, part, folder, name) }
}

// Whether the search folders, and the files that have this name, are where they were.
pub spec fn are_alike_in(before: Site, after: Site, name: [u8]) -> Bool {
  paths.are_same(before.search_folders, after.search_folders) and every id: Text {
    before.place(id) == after.place(id)
      or not (before.is_named(id, name) or after.is_named(id, name))
  }
}

// No other file matters to a held link.
pub proof fn only_namesakes_matter(
  before: Site,
  after: Site,
  drawing: Text,
  place: [[u8]],
  link: Str,
) {
  require are_alike_in(before, after, name_in(link))
  claim every id: Text {
    before.would_open(drawing, place, link, id) == after.would_open(drawing, place, link, id)
  }

  spec name = name_in(link)
  prove every folder in before.search_folders { are_alike_at(before, after, keys_in(folder), name) }
  if place.size > 0 and folder_in(link, place[..place.size - 1]) is some(folder) {
    prove are_alike_at(before, after, folder, name)
  }
}
