// Runs generated uploads, restores, moves, decisions and repairs on the real server and on a plain
// model, and compares them after each one. The model is written from SPEC.md and NOTES.md, and
// calls none of the code.
import json
import server/scenarios { Reply }
import ./scenes {
  Office, move_body, open_office, restore_body, upload, upload_revision, with_server,
}

type Links = List<(Text, Text)>

// `earlier` has the links of each earlier revision, from the first.
data Drawing { path: Text, links: Links, revision: Int = 1, earlier: List<List<OldLink>> = [] }
data OldLink { name: Text, path: Text, target: Text? }

// A drawing's id and a link's name.
type LinkId = (Text, Text)

// Each repair has the id of the file that its link should reach.
data Model {
  files: Map<Text, Drawing> = Map(),
  search: List<Text> = [],
  repairs: Map<LinkId, Text> = Map(),
}

// One spelling for all of those that these tests use for a name.
fn plain(path: Str) -> Text {
  path.lower_ascii().replace("É", "é").replace("e\u{301}", "é")
}

fn is_within(path: Str, outer: Str) -> Bool { "{plain(path)}/".starts_with("{plain(outer)}/") }

fn inside(folder: Str, name: Str) -> Text {
  if folder == "." { copy name } else { "{folder}/{name}" }
}

fn Model.file_at(self, path: Str) -> Text? {
  for id, file in @files {
    if plain(file.path) == plain(path) { return id }
  }

  none
}

fn Model.has_clash(self) -> Bool {
  @files.any((_, one) => @files.count((_, other) => is_within(other.path, one.path)) > 1)
}

fn walk(drawing_path: Str, link: Str) -> Text? {
  if link.starts_with("/") or link.starts_with("C:") { return none }
  var names = drawing_path.split('/').list()
  _ = names.pop()
  for step in link.split('/') {
    match step {
      "" | "." => {}
      ".." => _ = try names.pop()
      else => names.push(step)
    }
  }

  names.join("/")
}

fn Model.reached(self, drawing: Str, written: Str) -> Text? {
  link = written.replace("\\", "/")
  if walk(@files[drawing].path, link) is some(path) and @file_at(path) is some(id) { return id }
  @search
    .filter_map(folder => @file_at(inside(folder, try link.split('/').last())))
    .first()
    .map(id => copy id)
}

// `written` is none if the drawing no longer has the link.
fn Model.suggestion(self, drawing: Str, written: Text?, target: Str) -> Text {
  var from = @files[drawing].path.split('/').list(), to = @files[target].path.split('/').list()
  name = to[to.size - 1]
  is_bare = written is some(text) and not text.contains(`\`) and not text.contains("/")
  is_in_search_folder = @search.any(folder => @file_at(inside(folder, name)) == target)
  if is_bare and is_in_search_folder and @reached(drawing, name) == target { return name }

  while from.size > 1 and to.size > 1 and plain(from[0]) == plain(to[0]) {
    from.remove(0)
    to.remove(0)
  }

  is_windows = written is some(text) and text.contains(`\`) and not text.contains("/")
  separator = if is_windows { `\` } else { "/" }
  "..{separator}".repeat(from.size - 1) + to.join(separator)
}

// A held upload has the file that each of its links would first have opened.
type Change = move(List<(Text, Text)>, List<Text>?) | upload(Drawing, Map<Text, Text>)

// Returns none if the change can't be made. A new file has its proposal's `id`.
fn Model.after(self, id: Str, change: Change) -> Model? {
  var next = copy self
  match change {
    :upload(drawing, _) => next.files[id] = drawing
    :move(steps, search) => {
      next.search = search else @search
      for (from, to) in steps {
        sources = @files.filter((_, file) => is_within(file.path, from))
        if sources.is_empty() or steps.count(step => is_within(from, step.0)) > 1 { return none }
        for moved, file in sources {
          rest = file.path.split('/').list()[from.split('/').count()..].join("/")
          next.files[moved].path = if rest.is_empty() { copy to } else { inside(to, rest) }
        }
      }
    }
  }

  if next.has_clash() or next.files.any((_, file) => file.path == ".") { none } else { next }
}

// `owner` is none for a link that belonged to no file.
data Effect { path: Text, awaits_repair: Bool, owner: Text?, reaches: Text? }

fn Effect.outcome(self) -> Str {
  if @owner is none { return "connected" }
  if @reaches is none { return "broken" }
  if @reaches == @owner { "restored" } else { "misdirected" }
}

fn Effect.is_harm(self) -> Bool { @owner is not none and @reaches != @owner }

// All that a lead is asked to approve. `moved` has each file's old and new path.
data Outlook { moved: Map<Text, (Text?, Text)>, search: List<Text>, effects: Map<LinkId, Effect> }

fn Model.outlook(self, change: Change, next: Model) -> Outlook {
  var outlook = Outlook { moved: Map(), search: next.search, effects: Map() }
  for id, file in next.files {
    old_path = @files.get(id)?.path
    if old_path != file.path { outlook.moved[id] = (old_path, file.path) }
    for (name, path) in file.links {
      was: Text? = if old_path is none and change is :upload(_, reached) {
        reached.get(name) else continue
      } else {
        @reached(id, path)
      }

      (repair, reaches) = (@repairs.get((id, name)), next.reached(id, path))
      if reaches == was { continue }
      outlook.effects[(id, name)] = Effect {
        path,
        awaits_repair: repair is not none,
        owner: repair else was,
        reaches,
      }
    }
  }

  outlook
}

// A proposal, with what the lead saw when it was made.
data Waiting { id: Text, change: Change, seen: Outlook, digest: Text }

data Run { office: Office, model: Model = Model {}, waiting: List<Waiting> = [] }

fn Run.advance(edit self, take next: Model) {
  for edit proposal in @waiting {
    if edit proposal.change is :upload(drawing, reached) {
      // It counts among the files that its own links would open, in place of any at its path.
      var joined = copy next
      joined.files.retain((_, file) => plain(file.path) != plain(drawing.path))
      joined.files[proposal.id] = drawing
      for (name, link) in drawing.links {
        if not reached.has(name) and joined.reached(proposal.id, link) is some(id) {
          reached[name] = id
        }
      }
    }
  }

  @model = next
}

fn id_at(reply: Reply, field: Str) -> Text? {
  if reply.json_at(field) == "null" { none } else { reply.text_at("{field}.id") }
}

// Checks that a proposal's preview is the model's, and that each suggestion leads to its link's
// owner. Returns none if it can't be made now.
fn Run.look(self, id: Str, change: Change) -> Waiting? {
  preview = @office.lia.get("{@office.url}/proposals/{id}/preview")
  possible = @model.after(id, change)
  expect preview.status() == if possible is none { 409 } else { 200 }
  next = try possible
  seen = @model.outlook(change, next)

  expect preview.json_at("search_folders") == json.encode(seen.search)
  expect preview.int_at("files.size") == seen.moved.size
  for i in 0..seen.moved.size {
    expect preview.text_at("files.{i}.to") == seen.moved[preview.text_at("files.{i}.id")].1
  }

  var unshown = copy seen.effects
  for i in 0..preview.int_at("links.size") {
    (drawing, name) = (preview.text_at("links.{i}.drawing.id"), preview.text_at("links.{i}.link"))
    effect = unshown.swap_remove((drawing, name)) else panic("the preview has a false alarm")
    expect preview.text_at("links.{i}.outcome") == effect.outcome()
    expect id_at(preview, "links.{i}.target") == (effect.owner else effect.reaches)
    expect id_at(preview, "links.{i}.reaches") == effect.reaches
    expect (preview.json_at("links.{i}.suggested") != "null") == effect.is_harm()
    if effect.is_harm() and effect.owner is some(owner) {
      suggested = preview.text_at("links.{i}.suggested")
      expect next.reached(drawing, suggested) == owner
      expect suggested == next.suggestion(drawing, effect.path, owner)
    }
  }

  expect unshown.is_empty()
  Waiting { id, change, seen, digest: preview.text_at("digest") }
}

fn Run.send_approval(self, proposal: Waiting) -> Reply {
  body = json.object().put("digest", proposal.digest).finish()
  @office.lia.post("{@office.url}/proposals/{proposal.id}/approve", body)
}

// Lia approves what she saw when it was proposed. If that's stale, she looks again and approves.
fn Run.approve(edit self, at: Size) {
  first = @waiting[at]
  fresh = @look(first.id, first.change) else {
    expect @send_approval(first).status() == 409
    return
  }

  if fresh.seen == first.seen {
    expect @send_approval(first).status() == 200
  } else {
    expect @send_approval(first).text_at("error") == "stale_preview"
    expect @send_approval(fresh).status() == 200
  }

  @waiting.remove(at)
  @advance(@model.after(fresh.id, fresh.change) else panic("it had a preview"))
  for link, effect in fresh.seen.effects {
    if effect.is_harm() and effect.owner is some(owner) { @model.repairs[link] = owner }
  }
}

fn Run.reject(edit self, at: Size) {
  id = @waiting.remove(at).id
  expect @office.lia.post("{@office.url}/proposals/{id}/reject", "").status() == 200
}

type Pace = at_once | left_waiting

fn Run.hold(edit self, id: Str, change: Change, pace: Pace) {
  @waiting.push(@look(id, change) else panic("it was just accepted"))
  if pace is :at_once { @approve(@waiting.size - 1) }
}

fn Run.add(edit self, path: Str, links: Links, pace: Pace = :at_once) {
  reply = upload(@office.ana, @office.url, path, links)
  id = if reply.status() == 409 { "refused" } else { reply.text_at("id") }
  drawing = Drawing { path, links }
  next = @model.after(id, :upload(drawing, Map())) else {
    expect reply.status() == 409
    return
  }

  reached =
    Map.of_pairs(links.filter_map(((name, link)) => (copy name, try next.reached(id, link))))
  change = Change.upload(drawing, reached)
  is_held = @model.outlook(change, next).effects.any((_, effect) => effect.is_harm())
  expect reply.status() == if is_held { 202 } else { 201 }
  if is_held { @hold(id, change, pace) } else { @advance(next) }
}

fn Run.move(edit self, steps: List<(Text, Text)>, pace: Pace, search: List<Text>? = none) {
  reply = @office.beto.post("{@office.url}/moves", move_body(steps, search))
  change = Change.move(steps, search)
  is_possible = @model.after("", change) is not none
  expect reply.status() == if is_possible { 201 } else { 409 }
  if is_possible { @hold(reply.text_at("id"), change, pace) }
}

// The links of every revision of a drawing, up to the current one.
fn Model.history(self, id: Str) -> List<List<OldLink>> {
  current = @files[id].links.map(((name, path)) => {
    OldLink { name, path, target: @repairs.get((id, name)) else @reached(id, path) }
  })

  @files[id].earlier + [current]
}

// Each of the new revision's links comes with its remembered target.
fn Model.save_revision(edit self, id: Str, links: [OldLink], relinked: [Text]) {
  @files[id].earlier = @history(id)
  @files[id].links = links.map(link => (copy link.name, copy link.path))
  @files[id].revision += 1
  for link in links {
    key: LinkId = (id, link.name)
    reaches = @reached(id, link.path)
    if @repairs.has(key) {
      if @repairs[key] == reaches { _ = @repairs.swap_remove(key) }
    } else if link.target is some(target) and target != reaches and not relinked.has(link.name) {
      @repairs[key] = target
    }
  }
}

// A restored link belongs to its own target, whichever file its name's repair led to.
fn Model.restore(edit self, id: Str, links: [OldLink], relinked: [Text]) {
  @save_revision(id, links, relinked)
  for link in links {
    target = link.target else continue
    if relinked.has(link.name) { continue }
    _ = @repairs.swap_remove((id, link.name))
    if @reached(id, link.path) != target { @repairs[(id, link.name)] = target }
  }
}

fn Run.revise(edit self, id: Str, links: Links, relinked: List<Text>? = none) {
  replaces = @model.files[id].revision
  expect upload_revision(@office.ana, @office.url, id, replaces, links, relinked).status() == 200
  seen = @model.history(id).flat_map(revision => copy revision)
  remembered = links.map(((name, path)) => {
    OldLink {
      name,
      path,
      target: seen.last_where(it => it.name == name and it.path == path)?.target,
    }
  })

  @model.save_revision(id, remembered, relinked else [])
}

// Uploads the links of any revision again.
fn Run.upload_old_copy(edit self, id: Str, pick: Pick, is_relinked: Bool) {
  history = @model.history(id)
  links = history[pick % history.size]
  @revise(id, links.map(link => (copy link.name, copy link.path)), last_name(links, is_relinked))
}

fn Run.restore(edit self, id: Str, pick: Pick, is_relinked: Bool) {
  history = @model.history(id)
  number = pick % history.size + 1
  relinked = last_name(history[number - 1], is_relinked)
  reply = @office.ana.post(
    "{@office.url}/files/{id}/restore",
    restore_body(history.size, number, relinked),
  )
  expect reply.status() == if number < history.size { 200 } else { 409 }
  if number < history.size { @model.restore(id, history[number - 1], relinked) }
}

fn last_name(links: [OldLink], is_wanted: Bool) -> List<Text> {
  if is_wanted and links.last() is some(link) { [link.name] } else { [] }
}

// Does what the repair list says, which has to close all of the drawing's repairs.
fn Run.apply_repairs(edit self, id: Str) {
  var links = Map.of_pairs(@model.files[id].links)
  listed = @office.ana.get("{@office.url}/repairs?mine=true")
  for i in 0..listed.int_at("repairs.size") {
    if listed.text_at("repairs.{i}.drawing.id") != id { continue }
    links[listed.text_at("repairs.{i}.link")] = listed.text_at("repairs.{i}.suggested")
  }

  @revise(id, links.map((name, link) => (copy name, copy link)).sorted())
  expect not @model.repairs.any((key, _) => key.0 == id)
}

fn Run.compare(self) {
  (url, ana) = (@office.url, @office.ana)
  expect ana.get(url).json_at("search_folders") == json.encode(@model.search)
  expect ana.get("{url}/files").int_at("files.size") == @model.files.size
  for id, file in @model.files {
    shown = ana.get("{url}/files/{id}")
    expect shown.text_at("path") == file.path and shown.int_at("links.size") == file.links.size
    for i, (_, link) in file.links {
      expect id_at(shown, "links.{i}.reaches") == @model.reached(id, link)
    }
  }

  listed = ana.get("{url}/repairs")
  expect listed.int_at("repairs.size") == @model.repairs.size
  for i in 0..@model.repairs.size {
    drawing = listed.text_at("repairs.{i}.drawing.id")
    name = listed.text_at("repairs.{i}.link")
    target = @model.repairs[(drawing, name)]
    expect id_at(listed, "repairs.{i}.target") == target
    suggested = listed.text_at("repairs.{i}.suggested")
    expect @model.reached(drawing, suggested) == target
    written =
      @model.files[drawing].links.first_where(link => link.0 == name).map(link => copy link.1)
    expect suggested == @model.suggestion(drawing, written, target)
  }

  expect ana.get("{url}/proposals").int_at("proposals.size") == @waiting.size
  for proposal in @waiting { _ = @look(proposal.id, proposal.change) }
}

fn Run.compare_histories(self) {
  for id, _ in @model.files {
    for at, links in @model.history(id) {
      shown = @office.ana.get("{@office.url}/files/{id}/revisions/{at + 1}")
      expect links == List.filled_by(shown.int_at("links.size"), i => OldLink {
        name: shown.text_at("links.{i}.name"),
        path: shown.text_at("links.{i}.path"),
        target: id_at(shown, "links.{i}.target"),
      })
    }
  }
}

// So few names make links collide often. The one file at a/c gets in the way of a folder.
const places: List<Text> = [
  "x",
  "É",
  "a/x",
  "A/é",
  "b/X",
  "b/e\u{301}",
  "a/c/x",
  "a/C/é",
  "a/X",
  "a/c",
]

const folders: List<Text> = ["a", "B", "a/c", "."]

const link_paths: List<Text> = [
  "x",
  "é",
  "../X",
  "a/É",
  `..\A\x`,
  "../b/é",
  "./c//x",
  "../../b/x",
  `C:\b\x`,
  "/a/e\u{301}",
  `\\a\x`,
  `c\..\..\b/E` + "\u{301}",
]

type Pick = Int where 0 <= it < 8
type Place = Int where 0 <= it < 10
type Folder = Int where 0 <= it < 4
type Source = Int where 0 <= it < 3  // a folder other than the top
type Written = Int where 0 <= it < 12

type Action =
  | add(Place, Written, Written, Pace)
  | revise(Pick, Written, Written)
  | drop_link(Pick)
  | upload_old_copy(Pick, Pick, Bool)
  | restore(Pick, Pick, Bool)
  | move_file(Pick, Place, Pace)
  | swap_files(Pick, Pick, Pace)
  | move_folder(Source, Folder, Pace)
  | swap_folders(Source, Source, Folder, Pace)
  | search(Folder, Folder, Pace)
  | approve(Pick)
  | reject(Pick)
  | apply_repairs(Pick)

type Actions = List<Action> where it.size <= 10

fn two_links(first: Written, second: Written) -> Links {
  [("one", link_paths[first]), ("two", link_paths[second])]
}

fn Run.file(self, pick: Pick) -> Text { @model.files.keys()[pick % @model.files.size] }

fn Run.path(self, pick: Pick) -> Text { @model.files[@file(pick)].path }

fn Run.act(edit self, action: Action) {
  match action {
    :add(place, one, two, pace) => @add(places[place], two_links(one, two), pace)
    :revise(file, one, two) => @revise(@file(file), two_links(one, two))
    :drop_link(file) => @revise(@file(file), copy @model.files[@file(file)].links.last_items(1))
    :upload_old_copy(file, pick, is_relinked) => @upload_old_copy(@file(file), pick, is_relinked)
    :restore(file, pick, is_relinked) => @restore(@file(file), pick, is_relinked)
    :move_file(file, to, pace) => @move([(@path(file), places[to])], pace)
    :swap_files(a, b, pace) => @move([(@path(a), @path(b)), (@path(b), @path(a))], pace)
    :move_folder(from, to, pace) => @move([(folders[from], folders[to])], pace)
    :swap_folders(a, b, search, pace) =>
      @move([(folders[a], folders[b]), (folders[b], folders[a])], pace, [folders[search]])
    :search(one, two, pace) => @move([], pace, [folders[one], folders[two]])
    :approve(pick) => if not @waiting.is_empty() { @approve(pick % @waiting.size) }
    :reject(pick) => if not @waiting.is_empty() { @reject(pick % @waiting.size) }
    :apply_repairs(file) => @apply_repairs(@file(file))
  }
}

test "the server agrees with a plain model" (actions: Actions, last_pick: Pick) with scenarios {
  set_time_limit(5m)
  with_server(() => {
    var run = Run { office: open_office() }
    run.move([], :at_once, ["b"])
    run.add("b/x", two_links(1, 4))
    run.add("b/é", two_links(0, 2))
    run.add("a/é", two_links(0, 5))
    run.add("a/c/É", two_links(7, 8))

    // Three proposals wait from the start, so that even a short run changes the project under them.
    run.add("a/x", two_links(11, 1), :left_waiting)
    run.move([("b", "a/c/b")], :left_waiting)
    run.move([], :left_waiting, ["a", "b"])
    expect run.waiting.size == 3

    for action in actions {
      run.act(action)
      run.compare()
    }

    for _ in 0..run.waiting.size {
      run.act(:approve(last_pick))
      run.compare()
    }

    // Old copies come back after those moves have been mended.
    for i, id in run.model.files.keys() {
      run.apply_repairs(id)
      if i % 2 == 0 { run.upload_old_copy(id, last_pick, false) } else { run.restore(id, 0, false) }
    }

    run.compare()

    // They're also restored while their links' names have repairs that lead to other files.
    for id in run.model.files.keys() { run.revise(id, two_links(0, 1)) }
    run.move([], :at_once, [])
    run.act(:swap_files(0, 1, :at_once))
    for i, id in run.model.files.keys() { run.restore(id, last_pick, i % 3 == 2) }
    run.compare()
    run.compare_histories()
  })
}
