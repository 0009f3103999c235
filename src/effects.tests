import ./layout { layout_of }
import ./moves { Move, move_of }

fn project() -> Layout {
  layout_of(
    ["folhas/01.dwg", "base/terreo.dwg", "base/selo.dwg", "lib/selo.dwg", "old/terreo.dwg"],
    ["lib"],
  )
}

// What the move does to a link in folhas/01.dwg, as its outcome, its target and what it reaches.
fn effect(path: LinkPath, move: Move, repair_target: FileId? = none) -> Text {
  reference = Reference { drawing: "folhas/01.dwg", name: "x", path, repair_target }
  found = between(project(), move.applied_to(project()), [reference]).first() else return "none"
  "{found.outcome.name} {found.target} {found.reaches else "-"}"
}

test "a link breaks if either of its ends moves away" {
  move = move_of([each(("base", "arq/base"), ("folhas", "arq/folhas"))])
  expect effect("../base/terreo.dwg", move) == "broken base/terreo.dwg -"
}

test "a link survives if both ends move together, or a search folder finds the same file" {
  expect effect("../base/terreo.dwg", move_of([("base", "arq/base"), ("folhas", "arq/folhas")]))
    == "none"
  expect effect("../base/terreo.dwg", move_of([("base/terreo.dwg", "lib/terreo.dwg")])) == "none"
}

test "a link is misdirected if it falls through to a namesake in a search folder" {
  expect effect("../base/selo.dwg", move_of([("base", "arq")]))
    == "misdirected base/selo.dwg lib/selo.dwg"
}

test "a link is misdirected if another file takes its target's place" {
  swap = move_of([("base", "old"), ("old", "base")])
  expect effect("../base/terreo.dwg", swap) == "misdirected base/terreo.dwg old/terreo.dwg"
}

test "a link is captured by a namesake that arrives ahead of its search folder" {
  move = move_of([("base/selo.dwg", "folhas/selo.dwg")])
  expect effect("selo.dwg", move) == "misdirected lib/selo.dwg base/selo.dwg"
}

test "new search folders can break a link, or capture it" {
  expect effect("selo.dwg", Move { search_folders: some([]) }) == "broken lib/selo.dwg -"
  expect effect("selo.dwg", Move { search_folders: some(["base", "lib"]) })
    == "misdirected lib/selo.dwg base/selo.dwg"
}

test "a link that never reached a file can't be harmed" {
  expect effect("../x/terreo.dwg", move_of([("base", "y")])) == "none"
  expect effect("../x/terreo.dwg", move_of([("base", "x")]))
    == "connected base/terreo.dwg base/terreo.dwg"
}

test "a link that awaits repair still belongs to its target" {
  (link, target) = ("../x/terreo.dwg", "base/terreo.dwg")
  expect effect(link, move_of([("old", "x")]), target)
    == "misdirected base/terreo.dwg old/terreo.dwg"
  expect effect(link, move_of([("base", "x")]), target)
    == "restored base/terreo.dwg base/terreo.dwg"
  expect effect("../old/terreo.dwg", move_of([("old", "y")]), target) == "broken base/terreo.dwg -"
}
