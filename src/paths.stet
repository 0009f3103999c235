// Paths inside a project, and the links that drawings write. Both are plain values, which know
// nothing of which files exist.
import unicode

const max_path_bytes = 400
const max_depth = 32

// This leaves room for the longest link from one path to another.
const max_link_bytes = 500

pub type FilePath = Text
  where is_file_path(it), "must be a path such as plantas/terreo.dwg, in 400 bytes and 32 names"

// The same, or "." for the project's top.
pub type FolderPath = Text
  where it == "." or is_file_path(it),
    "must be . or a path such as plantas/base, in 400 bytes and 32 names"

pub type LinkPath = Text where is_link_path(it), "must end in a file's name, and fit in 500 bytes"

const separators = ascii_set("/\\")
const forbidden_by_windows = ascii_set("<>:\"|?*\\")

pub fn is_file_path(text: Str) -> Bool {
  text.size <= max_path_bytes
    and text.split('/').count() <= max_depth
    and text.split('/').all(name => is_name(name))
}

// Windows drops a final dot or space, so such a name would mean another file there.
fn is_name(name: Str) -> Bool {
  not name.is_empty()
    and not name.ends_with(".")
    and not name.ends_with(" ")
    and name.find_in(forbidden_by_windows) is none
    and is_printable(name)
}

fn is_link_path(text: Str) -> Bool {
  text.size <= max_link_bytes
    and is_printable(text)
    and text.split_in(separators).last() is some(name)
    and name != ""
    and name != "."
    and name != ".."
}

fn is_printable(text: Str) -> Bool { not text.bytes.any(byte => byte < ' ' or byte == 0x7f) }

// A name as it's compared. Windows and macOS ignore case, and macOS may send "é" as an "e" and an
// accent, so all of those spellings have one key.
pub type Key = Text

fn key_of(name: Str) -> Key {
  if name.is_ascii() {
    name.lower_ascii()
  } else {
    unicode.nfc(unicode.fold_simple(unicode.nfd(name)))
  }
}

// The place of a file or a folder. The project's top has no names.
pub type Path { pub readonly names: List<Text>, pub readonly keys: List<Key> }
  claim @keys.size == @names.size

pub fn Path.read(text: FolderPath) -> Path {
  names: List<Text> = if text == "." { [] } else { text.split('/').map(name => copy name) }
  Path { keys: names.map(name => key_of(name)), names }
}

pub fn read_all(texts: [FolderPath]) -> List<Path> { texts.map(text => Path.read(text)) }

pub fn Path.text(self) -> Text {
  if @names.is_empty() { "." } else { @names.join("/") }
}

// The keys of the folder that a file is in.
pub fn Path.folder(self) -> [Key] { @keys[..@keys.size - 1] }

// The key of a file's own name.
pub fn Path.name(self) -> Str { @keys[@keys.size - 1] }

// A path's keys as one text, for an index. A folder's is a prefix of those of all that's inside it,
// and of no others.
pub fn sort_key(keys: [Key]) -> Text { keys.map(key => "{key}/").join("") }

// Whether this is `outer`, or something inside it.
pub fn Path.is_within(self, outer: Path) -> Bool {
  outer.keys.size <= @keys.size and @keys[..outer.keys.size] == outer.keys
}

// Where this ends up when `from`, which it's within, is moved to `to`.
pub fn Path.rebased(self, from: Path, to: Path) -> Path {
  require from.keys.size <= @keys.size

  Path { names: to.names + @names[from.keys.size..], keys: to.keys + @keys[from.keys.size..] }
}

// What a link says: go up `ups` folders, down through `folders`, and open `name`. An absolute link,
// such as C:\obra\terreo.dwg, is about someone's own machine, so only its name is of use.
pub data Link { is_absolute: Bool, ups: Size, folders: List<Key>, name: Key }

pub fn Link.read(text: LinkPath) -> Link {
  steps = text.split_in(separators)
  var ups: Size = 0, folders = List<Key>()
  for step in steps[..steps.size - 1] {
    if step == ".." {
      if folders.pop() is none { ups += 1 }
    } else if step != "" and step != "." {
      folders.push(key_of(step))
    }
  }

  is_absolute = steps[0].is_empty() or steps[0].has(':')
  Link { is_absolute, ups, folders, name: key_of(steps[steps.size - 1]) }
}

// The folder that the link names when it's in a drawing in `start`, or none if that's outside the
// project.
pub fn Link.folder_from(self, start: [Key]) -> List<Key>? {
  if @is_absolute or @ups > start.size { return none }
  var folder = copy start[..start.size - @ups]
  folder.extend(@folders)
  folder
}

// The shortest link from a drawing in the folder `start` to the file at `target`.
pub fn link_between(start: [Key], target: Path) -> LinkPath {
  require target.keys.size > 0

  var shared: Size = 0
  while shared < start.size
      and shared < target.folder().size
      and start[shared] == target.keys[shared] {
    shared += 1
  }

  text = "../".repeat(start.size - shared) + target.names[shared..].join("/")
  LinkPath.of(text) else panic("a link between two valid paths is valid")
}
