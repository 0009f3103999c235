// What a stored link opens, said directly of a project's rows. Only claims use this. The code works
// on a Layout, often of just a few files, and is proved to give these answers.
import ./layout { is_at, Layout }
import ./paths { FolderPath, folder_in, Key, keys_in, Link, name_in, Path }
import ./state { Files, State }

// All that decides which files a project's links open.
pub data Site { project: Text, files: Files, search_folders: List<FolderPath> }

pub spec fn of(state: State, project: Text) -> Site {
  search_folders: List<FolderPath> = state.projects.row(project)?.search_folders else []
  Site { project, files: state.files, search_folders }
}

// The keys of a file's path, or none if the project has no such file.
pub spec fn Site.place(self, id: Text) -> [[u8]]? {
  file = try @files.row((@project, id))
  keys_in(file.path)
}

pub spec fn Site.has_at(self, id: Text, folder: [[u8]], name: [u8]) -> Bool {
  @place(id) is some(keys)
    and keys.size > 0
    and keys[..keys.size - 1] == folder
    and keys[keys.size - 1] == name
}

pub spec fn Site.has_none_at(self, folder: [[u8]], name: [u8]) -> Bool {
  every id: Text { not @has_at(id, folder, name) }
}

// Whether a link in `drawing` opens the file `id`: by its path, or else by its name in the first
// search folder that has it.
pub spec fn Site.opens(self, drawing: Text, link: Str, id: Text) -> Bool {
  opaque
  keys = @place(drawing) else return false
  if keys.size == 0 { return false }
  if folder_in(link, keys[..keys.size - 1]) is some(folder)
      and not @has_none_at(folder, name_in(link)) {
    return @has_at(id, folder, name_in(link))
  }

  any i, folder in @search_folders {
    @has_at(id, keys_in(folder), name_in(link))
      and every j in 0..i { @has_none_at(keys_in(@search_folders[j]), name_in(link)) }
  }
}

pub spec fn Site.has_file(self, id: Text, path: Path) -> Bool {
  @files.row((@project, id)) is some(file) and path.is_written(file.path)
}

// Whether the layout has this project's search folders, and some of its files in their places.
pub spec fn Site.includes(self, part: Layout) -> Bool {
  (every id, path in part.paths { @has_file(id, path) })
    and paths.are_written(part.search_folders, @search_folders)
}

pub spec fn Site.is_named(self, id: Text, name: [u8]) -> Bool {
  @place(id) is some(keys) and keys.size > 0 and keys[keys.size - 1] == name
}

pub spec fn Site.namesakes_are_in(self, part: Layout, name: [u8]) -> Bool {
  every id: Text {
    if @is_named(id, name) { part.paths.has(id) }
  }
}

// A layout with every file of a link's name resolves it as the whole project does.
pub proof fn part_is_enough(site: Site, part: Layout, drawing: Text, text: Str, link: Link) {
  require link.is_written(text)
  require site.includes(part), site.namesakes_are_in(part, link.name), part.paths.has(drawing)
  claim if part.resolve(drawing, link) returns found {
    every id: Text { (found?.file == id) == site.opens(drawing, text, id) }
  }

  spec name = link.name
  spec own = part.paths[drawing]
  prove own.keys.size > 0 and site.place(drawing) == own.keys
  prove link.named_from(own.folder()) == folder_in(text, own.folder())
  prove every i, folder in site.search_folders { keys_in(folder) == part.search_folders[i].keys }
  prove every folder in part.search_folders { site.agrees_at(part, folder.keys, name) } by {
    same_files_at(site, part, folder.keys, name)
  }

  if link.named_from(own.folder()) is some(folder) { same_files_at(site, part, folder, name) }
  if part.resolve(drawing, link) returns found {
    prove link.folder_from(own.folder()) == link.named_from(own.folder())
    if found is some(hit) and hit.via is :path {
      prove link.named_from(own.folder()) is some(folder) and site.has_at(hit.file, folder, name)
      prove site.opens(drawing, text, hit.file)
      prove every id: Text {
        if site.opens(drawing, text, id) { id == hit.file }
      }
    } else {
      prove if link.named_from(own.folder()) is some(folder) { site.has_none_at(folder, name) }
      if found is some(hit) {
        prove every i, folder in part.search_folders {
          if is_at(part.paths[hit.file], folder.keys, name)
              and part.has_none_in(part.search_folders[..i], name) {
            site.has_at(hit.file, keys_in(site.search_folders[i]), name)
              and every j in 0..i { site.has_none_at(keys_in(site.search_folders[j]), name) }
          }
        }

        prove site.opens(drawing, text, hit.file)
        prove every id: Text {
          if site.opens(drawing, text, id) { id == hit.file }
        }
      } else {
        prove every i, folder in site.search_folders { site.has_none_at(keys_in(folder), name) }
        prove every id: Text { not site.opens(drawing, text, id) }
      }
    }
  }
}

spec fn Site.agrees_at(self, part: Layout, folder: [Key], name: Key) -> Bool {
  (every id: Text {
    @has_at(id, folder, name) == (part.paths.get(id) is some(path) and is_at(path, folder, name))
  })
    and every one: Text {
      every other: Text {
        if @has_at(one, folder, name) and @has_at(other, folder, name) { one == other }
      }
    }
}

proof fn same_files_at(site: Site, part: Layout, folder: [Key], name: Key) {
  require site.includes(part), site.namesakes_are_in(part, name)
  claim site.agrees_at(part, folder, name)
}
