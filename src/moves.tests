import ./layout { layout_of }

pub fn move_of(steps: List<(FilePath, FolderPath)>) -> Move {
  Move { steps: steps.map(((from, to)) => Step { from, to }) }
}

// Where a/x.dwg, a/b/y.dwg and ab/z.dwg end up.
fn after(steps: List<(FilePath, FolderPath)>) -> Text {
  before = layout_of(["a/x.dwg", "a/b/y.dwg", "ab/z.dwg"])
  move_of(steps).applied_to(before).paths.map((_, path) => path.text()).join(" ")
}

test "a folder takes its files along, and leaves a folder whose name only begins the same" {
  expect after([("A", "c/D")]) == "c/D/x.dwg c/D/b/y.dwg ab/z.dwg"
}

test "a folder can go into itself, into another, or be emptied into the top" {
  expect after([("a", "a/old")]) == "a/old/x.dwg a/old/b/y.dwg ab/z.dwg"
  expect after([("ab", "a")]) == "a/x.dwg a/b/y.dwg a/z.dwg"
  expect after([("a", ".")]) == "x.dwg b/y.dwg ab/z.dwg"
}

test "a file can be renamed, even just in its case" {
  expect after([("a/x.dwg", "a/X.dwg")]) == "a/X.dwg a/b/y.dwg ab/z.dwg"
}

test "the steps happen at once" {
  expect after([("a", "ab"), ("ab", "a")]) == "ab/x.dwg ab/b/y.dwg a/z.dwg"
}

test "a move never overwrites a file, or puts one where a folder is" {
  expect after([("a/x.dwg", "AB/z.dwg")]) fails Refusal { reason: :path_taken, .. }
  expect after([("a/x.dwg", "ab")]) fails Refusal { reason: :path_taken, path: "ab" }
  expect after([("ab", "a/x.dwg")]) fails Refusal { reason: :path_taken, path: "a/x.dwg" }
}

test "each step has to move something that no other step moves" {
  expect after([("c", "d")]) fails Refusal { reason: :nothing_to_move, path: "c" }
  expect after([("a", "c"), ("a/b", "d")]) fails Refusal { reason: :moved_twice, path: "a/b" }
  expect after([("a", "c"), ("A", "d")]) fails Refusal { reason: :moved_twice, path: "a" }
}

test "a file has to end up at a valid path" {
  expect after([("a/x.dwg", ".")]) fails Refusal { reason: :bad_destination, path: "a/x.dwg" }
  expect after([("a", "c".repeat(393))]) fails Refusal {
    reason: :bad_destination,
    path: "a/b/y.dwg",
  }

  expect after([("a", "c/".repeat(30) + "c")]) fails Refusal {
    reason: :bad_destination,
    path: "a/b/y.dwg",
  }
}

test "the search folders only change if the move lists new ones" {
  before = layout_of(["lib/x.dwg"], ["lib"])
  expect move_of([("lib", "new")]).applied_to(before).search_folders == [Path.read("lib")]
  expect Move { search_folders: some([]) }.applied_to(before).search_folders.is_empty()
}
