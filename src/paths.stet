// Paths inside a project, and the links that drawings write. Both are plain values, which know
// nothing of which files exist.
import unicode
import unicode/forms

const max_path_bytes = 400
const max_depth = 32

// This leaves room for the longest link from one path to another.
const max_link_bytes = 500

pub type FilePath = Text
  where is_file_path(it), "must be a path such as plantas/terreo.dwg, in 400 bytes and 32 names"

// The same, or "." for the project's top.
pub type FolderPath = Text
  where it == "." or is_file_path(it),
    "must be . or a path such as plantas/base, in 400 bytes and 32 names"

pub type LinkPath = Text where is_link_path(it), "must end in a file's name, and fit in 500 bytes"

const separators = ascii_set("/\\")
const forbidden_by_windows = ascii_set("<>:\"|?*\\")

pub fn is_file_path(text: Str) -> Bool {
  text.size <= max_path_bytes
    and text.split('/').count() <= max_depth
    and text.split('/').all(name => is_name(name))
}

// Windows drops a final dot or space, so such a name would mean another file there.
fn is_name(name: Str) -> Bool {
  not name.is_empty()
    and not name.ends_with(".")
    and not name.ends_with(" ")
    and name.find_in(forbidden_by_windows) is none
    and is_printable(name)
}

fn is_link_path(text: Str) -> Bool {
  text.size <= max_link_bytes
    and is_printable(text)
    and text.split_in(separators).last() is some(name)
    and name != ""
    and name != "."
    and name != ".."
}

fn is_printable(text: Str) -> Bool { not text.bytes.any(byte => byte < ' ' or byte == 0x7f) }

// A name as it's compared. Windows and macOS ignore case, and macOS may send "é" as an "e" and an
// accent, so all of those spellings have one key.
pub type Key = Text

fn key_of(name: Str) -> Key {
  claim result == key_in(name)

  if name.is_ascii() { return name.lower_ascii() }

  // Latin-1, which has all of Portuguese, needs no normalizing. Its UTF-8 has no byte over 0xc3.
  if name.bytes.all(byte => byte <= 0xc3) { return unicode.fold_simple(name) }
  decomposed = unicode.nfd(name)
  proof forms.form_matches_spec(:nfd, name)
  proof unicode.utf8_round_trips_text(decomposed)
  unicode.nfc(unicode.fold_simple(decomposed))
}

// The same, for claims, since the store's rules can't call code that might run out of memory.
spec fn key_in(name: [u8]) -> [u8] {
  opaque
  if name.all(byte => byte < 128) { return name.lower_ascii() }
  if name.all(byte => byte <= 0xc3) { return unicode.folded(name) }
  decomposed = unicode.utf8_of_chars(forms.normalize_spec(:nfd, utf8_chars(name)))
  unicode.nfc_spec(unicode.folded(decomposed))
}

// The place of a file or a folder. The project's top has no names.
pub type Path { pub readonly names: List<Text>, pub readonly keys: List<Key> }
  claim @keys.size == @names.size
  claim every i, name in @names { is_ordinary(name) and @keys[i] == key_in(name) }

// A name that a link can spell as it is, because none of it has a special meaning there.
spec fn is_ordinary(name: [u8]) -> Bool {
  name != ""
    and name != "."
    and name != ".."
    and not name.has('/')
    and not name.has('\\')
    and not name.has(':')
}

// The names in a path's text, and the place that they stand for.
pub spec fn names_in(text: Str) -> [[u8]] {
  opaque
  if text == "." { [] } else { text.bytes.parts('/') }
}

pub spec fn keys_in(text: Str) -> [[u8]] {
  opaque

  claim result.size == names_in(text).size

  names_in(text).map(name => key_in(name))
}

// Whether this is the path that the text names, in the same spelling.
pub spec fn Path.is_written(self, text: Str) -> Bool {
  @keys == keys_in(text) and @names == names_in(text)
}

pub fn Path.read(text: FolderPath) -> Path {
  claim result.is_written(text)

  names: List<Text> = if text == "." { [] } else { text.split('/').map(name => copy name) }
  var keys = List<Key>()
  for name in names { keys.push(key_of(name)) }
  Path { names, keys }
}

pub spec fn are_written(paths: [Path], texts: [FolderPath]) -> Bool {
  paths.size == texts.size and every i, text in texts { paths[i].is_written(text) }
}

// Whether two lists name the same folders, in any spelling.
pub spec fn are_same(ones: [FolderPath], others: [FolderPath]) -> Bool {
  ones.size == others.size and every i, one in ones { keys_in(one) == keys_in(others[i]) }
}

pub fn read_all(texts: [FolderPath]) -> List<Path> {
  claim are_written(result, texts)

  texts.map(text => Path.read(text))
}

pub fn Path.text(self) -> Text {
  // So a path that's saved as text means the same place when it's read again.
  claim @is_written(result)
  claim if FolderPath.of(result) is some(text) and Path.read(text) returns read_back {
    read_back == self
  }

  if @names.is_empty() { "." } else { joined(@names) }
}

// The keys of the folder that a file is in.
pub fn Path.folder(self) -> [Key] { @keys[..@keys.size - 1] }

// The key of a file's own name.
pub fn Path.name(self) -> Str { @keys[@keys.size - 1] }

// A path's keys as one text, for an index. A folder's is a prefix of those of all that's inside it,
// and of no others.
pub fn sort_key(keys: [Key]) -> Text {
  claim result == sort_key_in(keys)

  keys.map(key => "{key}/").join("")
}

// The same, for claims.
pub spec fn sort_key_in(keys: [[u8]]) -> [u8] {
  opaque
  keys.flat_map(key => key + "/")
}

pub spec fn encloses(folder: [[u8]], inside: [[u8]]) -> Bool { folder.is_prefix_of(inside) }

pub proof fn sort_keys_nest(folder: [[u8]], inside: [[u8]]) {
  require encloses(folder, inside)
  claim sort_key_in(folder).is_prefix_of(sort_key_in(inside))
}

// Whether this is `outer`, or something inside it.
pub fn Path.is_within(self, outer: Path) -> Bool {
  outer.keys.size <= @keys.size and @keys[..outer.keys.size] == outer.keys
}

// Where this ends up when `from`, which it's within, is moved to `to`.
pub fn Path.rebased(self, from: Path, to: Path) -> Path {
  require from.keys.size <= @keys.size

  Path { names: to.names + @names[from.keys.size..], keys: to.keys + @keys[from.keys.size..] }
}

// What a link says: go up `ups` folders, down through `folders`, and open `name`. An absolute link,
// such as C:\obra\terreo.dwg, is about someone's own machine, so only its name is of use.
pub data Link { is_absolute: Bool, ups: Size, folders: List<Key>, name: Key }

// Where a link's steps lead from the folder `start`, if they're taken one at a time as a person
// would. It's none once they leave the project. A Link only counts its `..`s, and is held to this.
spec fn walked(start: [[u8]], steps: [[u8]]) -> [[u8]]? {
  step = steps.last() else return start
  here = try walked(start, steps[..steps.size - 1])
  if step == "" or step == "." { return here }
  if step != ".." { return here + [key_in(step)] }
  if here.size == 0 { none } else { here[..here.size - 1] }
}

// The last step is the file's name, and a link that begins with a separator or a drive is absolute.
spec fn folder_named(start: [[u8]], steps: [[u8]]) -> [[u8]]? {
  if steps.size == 0 or steps[0] == "" or steps[0].has(':') { return none }
  walked(start, steps[..steps.size - 1])
}

spec fn climbed(start: [Key], ups: Int, folders: [Key]) -> [Key]? {
  if 0 <= ups <= start.size { start[..start.size - ups] + folders } else { none }
}

// Either separator will do.
spec fn steps_in(link: Str) -> [[u8]] { link.bytes.replace("\\", "/").parts('/') }

// The folder that a link's text leads to from `start`, and the key of the name that it ends in.
pub spec fn folder_in(link: Str, start: [[u8]]) -> [[u8]]? {
  opaque
  folder_named(start, steps_in(link))
}

pub spec fn name_in(link: Str) -> [u8] {
  opaque
  key_in(steps_in(link).last() else [])
}

// The folders that a link's steps go down through, and don't come back out of.
spec fn descended(steps: [[u8]]) -> [[u8]] {
  step = steps.last() else return []
  below = descended(steps[..steps.size - 1])
  if step == "" or step == "." { return below }
  if step != ".." { return below + [key_in(step)] }
  if below.size == 0 { below } else { below[..below.size - 1] }
}

// The keys of what's left of a link once it has climbed, or none if it's absolute.
pub spec fn descent_in(link: Str) -> [[u8]]? {
  opaque
  steps = steps_in(link)
  if steps.size == 0 or steps[0] == "" or steps[0].has(':') { return none }
  descended(steps[..steps.size - 1]) + [name_in(link)]
}

// Whether the link leads to `place` by climbing from `start` to this depth, and then descending.
pub spec fn turns_at(link: Str, start: [[u8]], place: [[u8]], depth: Int) -> Bool {
  0 <= depth < place.size and encloses(place[..depth], start) and descent_in(link) == place[depth..]
}

pub proof fn every_link_turns(link: Str, start: [[u8]], place: [[u8]]) {
  require place.size > 0
  require folder_in(link, start) == place[..place.size - 1]
    and name_in(link) == place[place.size - 1]
  claim any depth in 0..place.size { turns_at(link, start, place, depth) }

  spec steps = steps_in(link)
  walk_ends_in_descent(start, steps[..steps.size - 1])
  prove turns_at(link, start, place, place.size - 1 - descended(steps[..steps.size - 1]).size)
}

proof fn walk_ends_in_descent(start: [[u8]], steps: [[u8]]) {
  claim if walked(start, steps) is some(here) {
    depth = here.size - descended(steps).size
    0 <= depth <= start.size and here == start[..depth] + descended(steps)
  }

  if steps.size > 0 { walk_ends_in_descent(start, steps[..steps.size - 1]) }
}

// Whether this means what the text says, whichever folder its drawing is in.
pub spec fn Link.is_written(self, text: Str) -> Bool {
  @name == name_in(text) and every start: List<Key> { @named_from(start) == folder_in(text, start) }
}

pub fn Link.read(text: LinkPath) -> Link {
  claim result.is_written(text)
  claim result.is_absolute == (descent_in(text) is none)
  claim result.is_absolute or descent_in(text) == result.folders + [result.name]

  Link.of_steps(text.replace("\\", "/").split('/').list())
}

// Whether the steps go up `ups` times, and then only down.
spec fn go_up_then_down(steps: [Str], ups: Int) -> Bool {
  0 <= ups < steps.size and every i, step in steps {
    if i < ups { step == ".." } else { is_ordinary(step) }
  }
}

fn Link.of_steps(steps: [Str]) -> Link {
  require steps.size > 0
  claim result.name == key_in(steps[steps.size - 1])
  claim every start: List<Key> { result.named_from(start) == folder_named(start, steps) }
  claim result.is_absolute == (steps[0] == "" or steps[0].has(':'))
  claim result.folders == descended(steps[..steps.size - 1])

  claim every n in 0..steps.size {
    if go_up_then_down(steps, n) {
      not result.is_absolute
        and result.ups == n
        and result.name == key_in(steps[steps.size - 1])
        and result.folders.size == steps.size - 1 - n
        and every i, key in result.folders { key == key_in(steps[n + i]) }
    }
  }

  var ups: Size = 0, folders = List<Key>()
  for at, step in steps[..steps.size - 1] {
    invariant every start: List<Key> { walked(start, steps[..at]) == climbed(start, ups, folders) }
    invariant folders == descended(steps[..at])
    invariant every n in 0..steps.size {
      if go_up_then_down(steps, n) {
        ups == min(at, n)
          and folders.size == at - ups
          and every i, key in folders { key == key_in(steps[n + i]) }
      }
    }

    if step == ".." {
      if folders.pop() is none { ups += 1 }
    } else if step != "" and step != "." {
      folders.push(key_of(step))
    }
  }

  is_absolute = steps[0].is_empty() or steps[0].has(':')
  Link { is_absolute, ups, folders, name: key_of(steps[steps.size - 1]) }
}

pub spec fn Link.named_from(self, start: [Key]) -> [Key]? {
  if @is_absolute { none } else { climbed(start, @ups, @folders) }
}

// The folder that the link names when it's in a drawing in `start`, or none if that's outside the
// project.
pub fn Link.folder_from(self, start: [Key]) -> List<Key>? {
  claim result == @named_from(start)

  if @is_absolute or @ups > start.size { return none }
  var folder = copy start[..start.size - @ups]
  folder.extend(@folders)
  folder
}

// The shortest link from a drawing in the folder `start` to the file at `target`.
pub fn link_between(start: [Key], target: Path) -> LinkPath {
  require target.keys.size > 0
  claim Link.read(result).folder_from(start) is some(folder) and folder == target.folder()
  claim Link.read(result).name == target.name()
  claim not result.has('\\')

  // Someone who follows it by hand gets there too.
  claim folder_in(result, start) == target.folder() and name_in(result) == target.name()

  var shared: Size = 0
  while shared < start.size
      and shared < target.folder().size
      and start[shared] == target.keys[shared] {
    invariant shared <= start.size
      and shared < target.keys.size
      and start[..shared] == target.keys[..shared]

    shared += 1
  }

  var steps: List<Text> = List.filled(start.size - shared, "..")
  steps.extend(target.names[shared..])
  text = joined(steps)
  prove text.replace("\\", "/") == text
  prove if text.replace("\\", "/").split('/').list() returns read_back {
    read_back.size == steps.size
      and (every i, step in read_back { step == steps[i] })
      and go_up_then_down(read_back, start.size - shared)
  }

  spec parts = steps_in(text)
  spec ups = start.size - shared
  prove parts.size == steps.size and every i, part in parts { part == steps[i] }
  proof walks_up_then_down(start, parts[..parts.size - 1], ups)
  prove parts[ups..parts.size - 1].map(step => key_in(step))
    == target.keys[shared..target.keys.size - 1]
  prove walked(start, parts[..parts.size - 1]) == target.folder()
  LinkPath.of(text) else panic("a link between two valid paths is valid")
}

proof fn walks_up_then_down(start: [[u8]], steps: [[u8]], ups: Int) {
  require 0 <= ups <= start.size and ups <= steps.size
  require every i, step in steps {
    if i < ups { step == ".." } else { is_ordinary(step) }
  }

  claim walked(start, steps) == start[..start.size - ups] + steps[ups..].map(step => key_in(step))

  if steps.size > 0 {
    walks_up_then_down(start, steps[..steps.size - 1], min(ups, steps.size - 1))
  }
}

// Whether a suggestion has at most one kind of separator, and no `/` if its link has only `\`.
pub spec fn separators_suit(suggested: Str, written: Text?) -> Bool {
  is_from_windows = written is some(link) and link.has('\\') and not link.has('/')
  not (suggested.has('/') and (suggested.has('\\') or is_from_windows))
}

pub fn is_bare(link: Str) -> Bool { not link.has('/') and not link.has('\\') }

// The link that's just this file's name.
pub fn bare_link(target: Path) -> LinkPath {
  require target.keys.size > 0
  claim name_in(result) == target.name() and is_bare(result)
  claim every start: List<Key> { folder_in(result, start) == start }

  LinkPath.of(target.names[target.names.size - 1]) else panic("a file's name is a valid link")
}

pub fn has_only_backslashes(link: Str) -> Bool { link.has('\\') and not link.has('/') }

// The same link, as it's written on Windows.
pub fn with_backslashes(link: LinkPath) -> LinkPath {
  claim not result.has('/')
  claim name_in(result) == name_in(link)
  claim every start: List<Key> { folder_in(result, start) == folder_in(link, start) }

  LinkPath.of(link.replace("/", "\\")) else panic("a link may use either separator")
}

// The same as `steps.join("/")`, but in a form that's proved to split back into those steps.
fn joined(steps: [Text]) -> Text {
  proved require steps.size > 0
  proved require every step in steps { not step.has('/') and not step.has('\\') }
  claim not result.has('\\')
  claim result.bytes.parts('/').size == steps.size
  claim every i, part in result.bytes.parts('/') { part == steps[i].bytes }

  var text = steps[0]
  for at in 1..steps.size {
    text.push('/')
    text.add(steps[at])
  }

  text
}
