// Where a project's files are, and so which file a link reaches.
import json { Json }
import ./paths { Key, Link, LinkPath, Path }
import ./sites { Site }

pub type FileId = Text

// Files by their name, and then by their folder.
type ByName = Map<Key, Map<List<Key>, FileId>>

pub type Layout {
  pub readonly paths: Map<FileId, Path>,
  pub readonly search_folders: List<Path>,
  by_name: ByName,
}
  claim has_only(@by_name, @paths)
  claim every id, path in @paths { is_indexed(@by_name, id, path) }

pub spec fn is_at(path: Path, folder: [Key], name: Str) -> Bool {
  path.keys.size > 0 and path.folder() == folder and path.name() == name
}

spec fn is_indexed(by_name: ByName, id: Str, path: Path) -> Bool {
  path.keys.size > 0
    and by_name.get(path.name()) is some(namesakes)
    and namesakes.get(path.folder()) == id
}

spec fn has_only(by_name: ByName, paths: Map<FileId, Path>) -> Bool {
  every name, namesakes in by_name {
    every folder, id in namesakes { paths.get(id) is some(path) and is_at(path, folder, name) }
  }
}

// Two files would be at this path, or a file and a folder would.
pub data Clash { path: Text }

pub fn Layout.new(take paths: Map<FileId, Path>, take search_folders: List<Path>) -> Layout {
  claim if succeeds {
    identical(result.paths, old paths) and result.search_folders == old search_folders
  }

  var by_name: ByName = Map()
  for id, path in paths {
    invariant has_only(by_name, paths)
    invariant every other, place in paths { _rest.has(other) or is_indexed(by_name, other, place) }

    edit namesakes = by_name.get_or_insert(path.name(), Map())
    if namesakes.has(path.folder()) { fail Clash { path: path.text() } }
    namesakes[copy path.folder()] = id
  }

  layout = Layout { paths, search_folders, by_name }
  for _, path in layout.paths {
    for depth, key in path.folder() {
      if layout.file_at(path.keys[..depth], key) is not none {
        fail Clash { path: path.names[..depth + 1].join("/") }
      }
    }
  }

  layout
}

fn Layout.file_at(self, folder: [Key], name: Str) -> FileId? {
  claim every id, path in @paths { (result == id) == is_at(path, folder, name) }
  claim if result is some(id) { @paths.has(id) }

  namesakes = try @by_name.get(name)
  namesakes.get(folder)
}

pub fn Layout.path(self, id: Str) -> read Path {
  @paths.get(id) else panic("a layout has every file that it's asked about")
}

pub type Via = path | search_folder
pub Via is Json

pub data Found { file: FileId, via: Via }

// Follows a link of `drawing`: by its path, or else by its name in each search folder in turn.
pub fn Layout.resolve(self, drawing: Str, link: Link) -> Found? {
  claim @paths.has(drawing)

  // If a file is where the link points, that's the one.
  claim every id, path in @paths {
    (result is some(found) and found.file == id and found.via is :path)
      == points_at(link, @path(drawing), path)
  }

  // Otherwise it's the one in the first search folder that has such a file.
  claim if result is some(found) { @paths.has(found.file) }
  claim if result is some(found) and found.via is :search_folder {
    any i, folder in @search_folders {
      is_at(@paths[found.file], folder.keys, link.name)
        and @has_none_in(@search_folders[..i], link.name)
    }
  }

  claim if result is none { @has_none_in(@search_folders, link.name) }

  @follow(@path(drawing).folder(), link, folder => @file_at(folder, link.name))
}

// The file that a link would open if its drawing, which isn't in the layout, were at `place`. The
// drawing counts among the files, in place of any that's there.
pub fn Layout.resolve_held(self, drawing: Str, place: Path, link: Link) -> FileId? {
  found = @follow(place.folder(), link, folder => {
    if place.folder() == folder and place.name() == link.name { return drawing }
    @file_at(folder, link.name)
  })

  found?.file
}

// Follows a link from the folder `start`. `file_in` gives the file of its name that a folder has.
inline fn Layout.follow(self, start: [Key], link: Link, file_in: fn([Key]) -> FileId?) -> Found? {
  if link.folder_from(start) is some(folder) and file_in(folder) is some(file) {
    return Found { file, via: :path }
  }

  for folder in @search_folders {
    if file_in(folder.keys) is some(file) { return Found { file, via: :search_folder } }
  }

  none
}

spec fn points_at(link: Link, drawing: Path, target: Path) -> Bool {
  link.folder_from(drawing.folder()) is some(folder) and is_at(target, folder, link.name)
}

pub spec fn Layout.has_none_in(self, folders: [Path], name: Str) -> Bool {
  every folder in folders {
    every _, path in @paths { not is_at(path, folder.keys, name) }
  }
}

// The link that `drawing` should have to reach `target`, in the manner of `written`, which is the
// one that it has now, if any. If that's bare, the layout needs every file that the target's name
// alone could open.
pub fn Layout.suggest(self, drawing: Str, target: Str, written: LinkPath?) -> LinkPath {
  claim if Link.read(result) returns link and @resolve(drawing, link) returns found {
    found?.file == target
      and ((written is some(text) and paths.is_bare(text))
        or (points_at(link, @path(drawing), @paths[target]) and found?.via == :path))
  }

  // It does so in the whole project, however few of its other files this layout has.
  claim every site: Site {
    if site.includes(self)
        and (if written is some(text) { site.rivals_are_in(self, drawing, text, target) }) {
      site.opens(drawing, result, target)
    }
  }

  claim paths.separators_suit(result, written)

  // The name alone won't do if the target is in no search folder, or if a namesake comes first.
  if written is some(text) and paths.is_bare(text) {
    name = paths.bare_link(@path(target))
    link = Link.read(name)
    if @resolve(drawing, link)?.file == target {
      proof sites.resolves_as_every_site_does(self, drawing, name, link)
      return name
    }
  }

  relative = paths.link_between(@path(drawing).folder(), @path(target))
  if written is some(text) and paths.has_only_backslashes(text) {
    paths.with_backslashes(relative)
  } else {
    relative
  }
}
