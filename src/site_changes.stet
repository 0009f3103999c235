// Which changes to a project harm a link, and which can make no difference to it. The terms come
// first, and then the lemmas.
part of sites

// Whether a change harms a link that belongs to `owner`: it comes to open another file, or none. A
// link belongs to the target of its open repair, or else to the file that it opens.
pub spec fn harms(before: Site, after: Site, link: Reference, owner: Text) -> Bool {
  (drawing, path) = (link.drawing, link.path)
  before.place(drawing) is not none
    and (if link.repair_target is some(target) {
      target == owner
    } else {
      before.opens(drawing, path, owner)
    })
    and not after.opens(drawing, path, owner)
    and any id: Text {
      before.opens(drawing, path, id) != after.opens(drawing, path, id)
    }
}

pub spec fn is_harmless(before: Site, after: Site) -> Bool {
  every link: Reference {
    every owner: Text { not harms(before, after, link, owner) }
  }
}

// Whether the search folders and all the files are where they were.
pub spec fn are_same_everywhere(before: Site, after: Site) -> Bool {
  paths.are_same(before.search_folders, after.search_folders)
    and every id: Text { before.place(id) == after.place(id) }
}

// Whether the search folders, and the files that have this name, are where they were.
pub spec fn have_same_namesakes(before: Site, after: Site, name: [u8]) -> Bool {
  paths.are_same(before.search_folders, after.search_folders) and every id: Text {
    before.place(id) == after.place(id)
      or not (before.is_named(id, name) or after.is_named(id, name))
  }
}

// Whether a link's drawing and the search folders are where they were, and no file has come to or
// gone from a place where it looks.
pub spec fn are_same_where_link_looks(before: Site, after: Site, drawing: Text, link: Str) -> Bool {
  before.place(drawing) == after.place(drawing)
    and paths.are_same(before.search_folders, after.search_folders)
    and every id: Text {
      before.place(id) == after.place(id)
        or not (before.looks_at(before.place(drawing), link, before.place(id))
          or before.looks_at(before.place(drawing), link, after.place(id)))
    }
}

spec fn have_same_file_at(before: Site, after: Site, folder: [[u8]], name: [u8]) -> Bool {
  before.has_none_at(folder, name) == after.has_none_at(folder, name) and every id: Text {
    before.has_at(id, folder, name) == after.has_at(id, folder, name)
  }
}

pub proof fn only_where_it_looks_matters(before: Site, after: Site, drawing: Text, link: Str) {
  require are_same_where_link_looks(before, after, drawing, link)
  claim every id: Text {
    before.opens(drawing, link, id) == after.opens(drawing, link, id)
  }

  spec name = name_in(link)
  prove every folder in before.search_folders {
    have_same_file_at(before, after, keys_in(folder), name)
  }

  if before.place(drawing) is some(keys)
      and keys.size > 0
      and folder_in(link, keys[..keys.size - 1]) is some(folder) {
    prove have_same_file_at(before, after, folder, name)
  }
}

// Only the files that have its name matter to a held link.
pub proof fn only_namesakes_matter(
  before: Site,
  after: Site,
  drawing: Text,
  place: [[u8]],
  link: Str,
) {
  require have_same_namesakes(before, after, name_in(link))
  claim every id: Text {
    before.would_open(drawing, place, link, id) == after.would_open(drawing, place, link, id)
  }

  spec name = name_in(link)
  prove every folder in before.search_folders {
    have_same_file_at(before, after, keys_in(folder), name)
  }

  if place.size > 0 and folder_in(link, place[..place.size - 1]) is some(folder) {
    prove have_same_file_at(before, after, folder, name)
  }
}

pub proof fn staying_is_harmless(before: Site, after: Site) {
  require are_same_everywhere(before, after)
  claim is_harmless(before, after)

  // Each link opens what it did.
  prove every link: Reference {
    every owner: Text { not harms(before, after, link, owner) }
  } by {
    only_where_it_looks_matters(before, after, link.drawing, link.path)
  }
}
