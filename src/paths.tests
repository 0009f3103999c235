fn between(drawing: FilePath, target: FilePath) -> Text {
  link_between(Path.read(drawing).folder(), Path.read(target))
}

// Where a link in `drawing` points, as keys.
fn followed(drawing: FilePath, text: LinkPath) -> Text? {
  link = Link.read(text)
  var keys = try link.folder_from(Path.read(drawing).folder())
  keys.push(link.name)
  keys.join("/")
}

test "a path can't leave the project, or have a name that Windows would refuse" {
  expect is_file_path(each("a.dwg", "São Paulo/1º andar/térreo.dwg", ".cache/..a"))
  expect not is_file_path(each("", ".", "..", "../a", "a/../b", "/a", "a/", "a//b", `a\b`, "C:/a"))
  expect not is_file_path(each("a.", "a /b", "a?", "a\nb"))
}

test "a path has at most 400 bytes and 32 names" {
  expect is_file_path("a".repeat(400)) and not is_file_path("a".repeat(401))
  expect is_file_path("a/".repeat(31) + "a") and not is_file_path("a/".repeat(32) + "a")
}

test "a link has to end in a name" {
  expect not is_link_path(each("", ".", "..", "a/", `a\..`, "a\0b", "a".repeat(501)))
}

test "case and the way that an accent is written don't matter, but the accent does" {
  keys = Path.read("Fundação/Térreo.dwg").keys
  expect Path.read("FUNDAÇÃO/TÉRREO.DWG").keys == keys
  expect Path.read("Fundac\u{327}a\u{303}o/Te\u{301}rreo.dwg").keys == keys
  expect Path.read("Fundacao/Terreo.dwg").keys != keys
}

test "the shortcuts give a Latin-1 name the key that the full rule would" {
  for first in 0..256 {
    for second in 0..256 {
      name = "{Char(u8(first))}{Char(u8(second))}"
      expect key_of(name) == unicode.nfc(unicode.fold_simple(unicode.nfd(name)))
    }
  }
}

expect followed("a/b/x.dwg", "y.dwg") == "a/b/y.dwg"
expect followed("a/b/x.dwg", `.\..\C\Y.dwg`) == "a/c/y.dwg"
expect followed("a/b/x.dwg", "c//d/../../../../y.dwg") == "y.dwg"
expect followed("a/x.dwg", "../../a/y.dwg") is none
expect followed("x.dwg", "/y.dwg") is none
expect followed("x.dwg", `C:\obra\y.dwg`) is none
expect followed("x.dwg", `\\servidor\obra\y.dwg`) is none

expect between("a/x.dwg", "a/y.dwg") == "y.dwg"
expect between("x.dwg", "a/b/y.dwg") == "a/b/y.dwg"
expect between("a/b/x.dwg", "y.dwg") == "../../y.dwg"
expect between("A/b/x.dwg", "a/Cortes/Y.dwg") == "../Cortes/Y.dwg"
expect between("a/b/x.dwg", "c/b/y.dwg") == "../../c/b/y.dwg"

test "the longest link that can be needed is one that can be uploaded" {
  expect between("a/".repeat(31) + "x", "y".repeat(400)).size == 493
}

const odd_names: List<Text> = ["a", "A", "b", "é", "E\u{301}", "..a", " a", "\u{338}", "İ"]
type OddName = Int where 0 <= it < 9
type OddPath = List<OddName> where 1 <= it.size <= 6

test "the link between two paths leads from one to the other" (from: OddPath, to: OddPath) {
  drawing = from.map(i => odd_names[i]).join("/")
  target = to.map(i => odd_names[i]).join("/")
  expect followed(drawing, between(drawing, target)) == Path.read(target).keys.join("/")
}
