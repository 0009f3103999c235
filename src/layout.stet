// Where a project's files are, and so which file a link reaches.
import json { Json }
import ./paths { Key, Link, LinkPath, Path }

pub type FileId = Text

pub type Layout {
  pub readonly paths: Map<FileId, Path>,
  pub readonly search_folders: List<Path>,
  by_name: Map<Key, Map<List<Key>, FileId>>,  // and then by folder
}

// Two files would be at this path, or a file and a folder would.
pub data Clash { path: Text }

pub fn Layout.new(take paths: Map<FileId, Path>, take search_folders: List<Path>) -> Layout {
  var by_name = Map<Key, Map<List<Key>, FileId>>()
  for id, path in paths {
    edit namesakes = by_name.get_or_insert(path.name(), Map())
    if namesakes.has(path.folder()) { fail Clash { path: path.text() } }
    namesakes[copy path.folder()] = id
  }

  layout = Layout { paths, search_folders, by_name }
  for _, path in layout.paths {
    for depth, key in path.folder() {
      if layout.file_at(path.keys[..depth], key) is not none {
        fail Clash { path: path.names[..depth + 1].join("/") }
      }
    }
  }

  layout
}

fn Layout.file_at(self, folder: [Key], name: Str) -> FileId? {
  namesakes = try @by_name.get(name)
  namesakes.get(folder)
}

pub fn Layout.path(self, id: Str) -> read Path {
  @paths.get(id) else panic("a layout has every file that it's asked about")
}

pub type Via = path | search_folder
pub Via is Json

pub data Found { file: FileId, via: Via }

// Follows a link of `drawing`: by its path, or else by its name in each search folder in turn.
pub fn Layout.resolve(self, drawing: Str, link: Link) -> Found? {
  if link.folder_from(@path(drawing).folder()) is some(folder)
      and @file_at(folder, link.name) is some(file) {
    return Found { file, via: :path }
  }

  for folder in @search_folders {
    if @file_at(folder.keys, link.name) is some(file) { return Found { file, via: :search_folder } }
  }

  none
}

// The link that `drawing` should have to reach `target`. It never relies on a search folder, so no
// new file can capture it.
pub fn Layout.suggest(self, drawing: Str, target: Str) -> LinkPath {
  paths.link_between(@path(drawing).folder(), @path(target))
}
