// Reads as much of a project as it takes to follow some links, and to suggest paths for them.
// `Layout.suggest` writes the suggestions.
import ./catalog { Lookup }
import ./layout { FileId, Layout }
import ./paths { FilePath, keys_in, LinkPath, name_in, Path }
import ./sites { Site }
import ./state { State }

// A link that may need a suggestion. `link` is none if the drawing has dropped it, and `target` is
// none if it belongs to whichever file it opens.
pub data Subject { drawing: FileId, link: LinkPath?, target: FileId? }

// An upload that isn't in the project yet, and may be a subject's drawing or its target.
pub data NewFile { id: FileId, path: FilePath }

// The layout has only stored files, so it leaves out `new`.
pub fn layout_for(state: State, project: Str, subjects: [Subject], new: NewFile?) -> Layout {
  spec site = sites.of(state, project)
  claim site.includes(result)
  claim every subject in subjects {
    if subject.link is some(link) {
      is_ready(site, new, result, subject.drawing, link, subject.target)
    }
  }

  lookups = lookups_as_written(state, project, subjects, new)
    + lookups_by_target_name(state, project, subjects, new)
  var files = subjects.map(it => it.drawing) + subjects.filter_map(it => it.target)
  files.retain(id => new?.id != id)
  catalog.layout_for(state, project, lookups, files)
}

fn lookups_as_written(
  state: State,
  project: Str,
  subjects: [Subject],
  new: NewFile?,
) -> List<Lookup> {
  spec site = sites.of(state, project)
  claim every subject in subjects {
    subject.link is none or any lookup in result {
      place_of(site, new, subject.drawing) == keys_in(lookup.from) and subject.link == lookup.link
    }
  }

  subjects.filter_map(subject => {
    link = try subject.link
    Lookup { from: path_of(state, project, new, subject.drawing), link }
  })
}

// A bare link may be given its target's name, which needn't be the one that it has now.
fn lookups_by_target_name(
  state: State,
  project: Str,
  subjects: [Subject],
  new: NewFile?,
) -> List<Lookup> {
  spec site = sites.of(state, project)
  claim every subject in subjects {
    if subject.link is some(link) and paths.is_bare(link) and subject.target is some(target) {
      any lookup in result {
        place_of(site, new, subject.drawing) == keys_in(lookup.from)
          and place_of(site, new, target) is some(to)
          and to.last() == name_in(lookup.link)
      }
    }
  }

  bare_pairs(subjects).map(((drawing, target)) => Lookup {
    from: path_of(state, project, new, drawing),
    link: paths.bare_link(Path.read(path_of(state, project, new, target))),
  })
}

// The drawing and the target of each bare link that has one. Hundreds of links can share a pair, so
// each is listed once.
fn bare_pairs(subjects: [Subject]) -> List<(FileId, FileId)> {
  claim every subject in subjects {
    if subject.link is some(link) and paths.is_bare(link) and subject.target is some(target) {
      result.has((subject.drawing, target))
    }
  }

  pairs: List<(FileId, FileId)> = subjects.filter_map(subject => {
    if not paths.is_bare(try subject.link) { return none }
    (subject.drawing, try subject.target)
  })

  Set.of(pairs).keys()
}

fn path_of(state: State, project: Str, new: NewFile?, id: Str) -> FilePath {
  if new is some(file) and file.id == id { file.path } else { state.file(project, id).path }
}

pub spec fn place_of(site: Site, new: NewFile?, id: Text) -> [[u8]]? {
  if new is some(file) and file.id == id { keys_in(file.path) } else { site.place(id) }
}

// Whether the layout can follow the link, and if that's bare, its target's name too.
pub spec fn is_ready(
  site: Site,
  new: NewFile?,
  part: Layout,
  drawing: Text,
  link: Str,
  target: Text?,
) -> Bool {
  from = place_of(site, new, drawing) else return false
  site.candidates_are_in(part, from, link)
    and if paths.is_bare(link) and target is some(id) and place_of(site, new, id) is some(to) {
      site.can_follow_name(part, from, to)
    }
}
