import ./paths { FilePath, FolderPath }

// Each file's id is the path that it has here.
pub fn layout_of(files: List<FilePath>, search_folders: List<FolderPath> = []) -> Layout {
  Layout(Map.of(files, file => (copy file, Path.read(file))), paths.read_all(search_folders))
}

fn reached(layout: Layout, link: LinkPath) -> Found? {
  layout.resolve("folhas/01.dwg", Link.read(link))
}

test "a link's own path comes before the search folders" {
  layout = layout_of(["folhas/01.dwg", "base/eixos.dwg", "lib/eixos.dwg"], ["lib"])
  expect reached(layout, `..\Base\EIXOS.dwg`) == Found { file: "base/eixos.dwg", via: :path }
}

test "if its path leads nowhere, its name is looked for in each search folder in turn" {
  layout = layout_of(["folhas/01.dwg", "a/eixos.dwg", "b/eixos.dwg"], ["empty", "b", "a"])
  link = each("eixos.dwg", "../old/eixos.dwg", "../../../a/eixos.dwg", `C:\obra\a\eixos.dwg`)
  expect reached(layout, link) == Found { file: "b/eixos.dwg", via: :search_folder }
}

test "the top can be a search folder, and a search doesn't go into subfolders" {
  layout = layout_of(["folhas/01.dwg", "selo.dwg", "lib/eixos.dwg"], ["."])
  expect reached(layout, "selo.dwg")?.file == "selo.dwg"
  expect reached(layout, each("eixos.dwg", "lib/eixos.dwg")) is none
}

test "a link doesn't reach a folder" {
  expect reached(layout_of(["folhas/01.dwg", "base/eixos.dwg"]), "../base") is none
}

test "a path holds one file, or a folder" {
  expect layout_of(["a/térreo.dwg", "A/TÉRREO.dwg"]) fails Clash { path: "A/TÉRREO.dwg" }
  expect layout_of(["a/b/c/x.dwg", "a/B"]) fails Clash { path: "a/b" }
  expect layout_of(["a", "a/x.dwg"]) fails Clash { path: "a" }
}

test "a suggestion reaches its target, even past a namesake in a search folder" {
  files: List<FilePath> = ["folhas/01.dwg", "folhas/x.dwg", "folhas/a/x.dwg", "lib/x.dwg", "x.dwg"]
  layout = layout_of(files, ["lib"])
  written: LinkPath? = each(none, "a/x.dwg", `a\x.dwg`, "x.dwg")
  for target in files {
    expect reached(layout, layout.suggest("folhas/01.dwg", target, written))
      == Found { file: target, via: :path }
  }
}
