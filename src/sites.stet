// What a link opens, said directly of a project's rows. `Site.opens` is the definition, and
// `Site.would_open` is the same for a held drawing. A *place* is the keys of a path's names.
//
// Only claims use this. The code works on a Layout, often of just a few files, and
// site_layouts.stet proves that it gives these answers. site_changes.stet says what harms a link.
part site_changes, site_layouts

import ./effects { Reference }
import ./layout { is_at, Layout }
import ./paths { FolderPath, folder_in, Key, keys_in, Link, name_in, Path }
import ./state { Files, State }

// All that decides which files a project's links open.
pub data Site { project: Text, files: Files, search_folders: List<FolderPath> }

pub spec fn of(state: State, project: Text) -> Site {
  search_folders: List<FolderPath> = state.projects.row(project)?.search_folders else []
  Site { project, files: state.files, search_folders }
}

// The keys of a file's path, or none if the project has no such file.
pub spec fn Site.place(self, id: Text) -> [[u8]]? {
  file = try @files.row((@project, id))
  keys_in(file.path)
}

pub spec fn Site.has_at(self, id: Text, folder: [[u8]], name: [u8]) -> Bool {
  @place(id) is some(keys)
    and keys.size > 0
    and keys[..keys.size - 1] == folder
    and keys[keys.size - 1] == name
}

pub spec fn Site.has_none_at(self, folder: [[u8]], name: [u8]) -> Bool {
  every id: Text { not @has_at(id, folder, name) }
}

pub spec fn Site.is_named(self, id: Text, name: [u8]) -> Bool {
  @place(id) is some(keys) and keys.size > 0 and keys[keys.size - 1] == name
}

pub spec fn Site.is_inside(self, id: Text, folder: [[u8]]) -> Bool {
  @place(id) is some(keys) and paths.encloses(folder, keys)
}

// Whether a link in `drawing` opens the file `id`: by its path, or else by its name in the first
// search folder that has it.
pub spec fn Site.opens(self, drawing: Text, link: Str, id: Text) -> Bool {
  opaque
  keys = @place(drawing) else return false
  if keys.size == 0 { return false }
  if folder_in(link, keys[..keys.size - 1]) is some(folder)
      and not @has_none_at(folder, name_in(link)) {
    return @has_at(id, folder, name_in(link))
  }

  any i, folder in @search_folders {
    @has_at(id, keys_in(folder), name_in(link))
      and every j in 0..i { @has_none_at(keys_in(@search_folders[j]), name_in(link)) }
  }
}

// The same for a held drawing, if it were at `place`. It counts among the files, in place of any
// that's there.
pub spec fn Site.would_open(self, drawing: Text, place: [[u8]], link: Str, id: Text) -> Bool {
  opaque
  if place.size == 0 { return false }
  name = name_in(link)
  if folder_in(link, place[..place.size - 1]) is some(folder)
      and not @would_be_empty(place, folder, name) {
    return @would_have(drawing, place, id, folder, name)
  }

  any i, folder in @search_folders {
    @would_have(drawing, place, id, keys_in(folder), name)
      and every j in 0..i { @would_be_empty(place, keys_in(@search_folders[j]), name) }
  }
}

spec fn is_place(place: [[u8]], folder: [[u8]], name: [u8]) -> Bool {
  place.size > 0 and place[..place.size - 1] == folder and place[place.size - 1] == name
}

spec fn Site.would_have(
  self,
  drawing: Text,
  place: [[u8]],
  id: Text,
  folder: [[u8]],
  name: [u8],
) -> Bool {
  if is_place(place, folder, name) { id == drawing } else { @has_at(id, folder, name) }
}

spec fn Site.would_be_empty(self, place: [[u8]], folder: [[u8]], name: [u8]) -> Bool {
  not is_place(place, folder, name) and @has_none_at(folder, name)
}

// Whether a link of a drawing at `from` looks for its file at `place`, by its path or by a search.
// These are all the places that `opens` tries, whether or not a file is there.
pub spec fn Site.looks_at(self, from: [[u8]]?, link: Str, place: [[u8]]?) -> Bool {
  keys = place else return false
  keys.size > 0
    and keys[keys.size - 1] == name_in(link)
    and (points_to(from, link, keys[..keys.size - 1]) or @searches(keys[..keys.size - 1]))
}

pub spec fn points_to(from: [[u8]]?, link: Str, folder: [[u8]]) -> Bool {
  from is some(keys) and keys.size > 0 and folder_in(link, keys[..keys.size - 1]) == folder
}

spec fn Site.searches(self, folder: [[u8]]) -> Bool {
  any listed in @search_folders { keys_in(listed) == folder }
}
