// Scenes about what happens while a drawing is held. uploads.tests has those about what gets held.
import json
import server/scenarios { Reply }
import ./events { Event, Events, Folder }
import ./paths { FilePath }
import ./scenes {
  Office, look_and_approve, make_move, new_project, open_office, propose, upload,
  upload_title_block, with_server,
}

with scenarios

test "a held drawing gets a repair for a move that was made while it waited" {
  with_server(() => {
    office = open_office()
    Office { url, lia, beto, .. } = office
    _ = upload_title_block(office)
    _ = upload(beto, url, "logo/logo.png")
    held = upload(beto, url, "folhas/selo.dwg", [("logo", "../logo/logo.png")])
    make_move(office, [("logo", "imagens")])

    proposal = "{url}/proposals/{held.text_at("id")}"
    expect lia.get("{proposal}/preview").text_at("links.1.author") == "beto"
    expect look_and_approve(lia, proposal).status() == 200
    expect beto.get("{url}/repairs?mine=true").text_at("repairs.0.suggested")
      == "../imagens/logo.png"
  })
}

test "a held drawing gets a repair for a file that arrived, and then moved, while it waited" {
  with_server(() => {
    office = open_office()
    Office { url, lia, beto, .. } = office
    _ = upload_title_block(office)
    held = upload(beto, url, "folhas/selo.dwg", [("logo", "../logo/logo.png")])
    _ = upload(beto, url, "logo/logo.png")
    _ = upload(beto, url, "antigo/logo.png")
    make_move(office, [("logo", "imagens"), ("antigo", "logo")])

    proposal = "{url}/proposals/{held.text_at("id")}"
    expect lia.get("{proposal}/preview").int_at("misdirected") == 2  // Ana's link, and Beto's
    expect look_and_approve(lia, proposal).status() == 200
    expect beto.get("{url}/repairs?mine=true").text_at("repairs.0.suggested")
      == "../imagens/logo.png"
  })
}

test "a held drawing may link to itself" {
  with_server(() => {
    office = open_office()
    _ = upload_title_block(office)
    held = upload(office.beto, office.url, "folhas/selo.dwg", [("self", "selo.dwg")])
    expect look_and_approve(office.lia, "{office.url}/proposals/{held.text_at("id")}").status()
      == 200
    expect office.beto.get("{office.url}/repairs?mine=true").int_at("repairs.size") == 0
  })
}

const folders: List<FilePath> = ["a", "b", "c"]

// Lia approves whatever needs it. An event that's impossible is refused, and changes nothing.
fn carry_out(office: Office, event: Event) {
  Office { url, lia, beto, .. } = office
  reply = match event.change(folders, searched_last: ["lib"]) {
    :upload(path) => upload(beto, url, path)
    :move(move) => beto.post("{url}/moves", json.encode(move))
  }

  if reply.status() == 409 or (event is :add(_) and reply.status() == 201) { return }
  expect look_and_approve(lia, "{url}/proposals/{reply.text_at("id")}").status() == 200
}

// The target of each of a drawing's repairs, by the link's name.
fn repairs_of(listed: Reply, drawing: Str) -> Map<Text, Text> {
  var targets = Map<Text, Text>()
  for i in 0..listed.int_at("repairs.size") {
    if listed.text_at("repairs.{i}.drawing.id") != drawing { continue }
    targets[listed.text_at("repairs.{i}.link")] = listed.text_at("repairs.{i}.target.id")
  }

  targets
}

// Two drawings with the same links are sent to one folder, and only one of them is held.
test "a drawing that waits loses no repair that its twin in the project gets" (
  earlier: Events,
  meanwhile: Events,
) {
  set_time_limit(5m)
  with_server(() => {
    office = open_office()
    Office { url, lia, ana, .. } = office
    make_move(office, [], ["lib"])
    _ = upload(ana, url, "lib/selo.dwg")
    _ = upload(ana, url, "folhas/01.dwg", [("selo", "selo.dwg")])
    for event in earlier { carry_out(office, event) }

    links: List<(Text, Text)> = [("a", "../a/x"), ("b", `..\B\X`), ("c", "../c/x"), ("d", "x")]
    twin = upload(ana, url, "folhas/twin.dwg", links).text_at("id")
    held = upload(ana, url, "folhas/selo.dwg", links).text_at("id")
    for event in meanwhile { carry_out(office, event) }
    expect look_and_approve(lia, "{url}/proposals/{held}").status() == 200

    // A link that's right again by the time it joins the project has nothing to repair.
    shown = ana.get("{url}/files/{held}")
    var needed = repairs_of(ana.get("{url}/repairs"), twin)
    for i, (name, _) in links {
      if shown.json_at("links.{i}.reaches") == "null" { continue }
      if needed.get(name) == shown.text_at("links.{i}.reaches.id") { _ = needed.swap_remove(name) }
    }

    expect repairs_of(ana.get("{url}/repairs"), held) == needed
  })
}

// Sends folhas/x, whose links may come to open it, and lets the events pass. It's held only if it
// captures a sheet's link. Returns the path of each link's repair target, unless it opens that.
fn harm_to_namesake(office: Office, is_held: Bool, meanwhile: [Event]) -> Map<Text, Text> {
  Office { url, lia, ana, .. } = office
  make_move(office, [], ["lib"])
  _ = upload(ana, url, "lib/x")
  if is_held { _ = upload(ana, url, "folhas/01.dwg", [("x", "x")]) }
  make_move(office, [], [])

  links: List<(Text, Text)> = [("a", "../a/x"), ("b", `C:\b\X`), ("c", "x"), ("d", "../../x")]
  sent = upload(ana, url, "folhas/x", links)
  expect sent.status() == if is_held { 202 } else { 201 }
  id = sent.text_at("id")
  for event in meanwhile { carry_out(office, event) }
  if is_held {
    expect look_and_approve(lia, "{url}/proposals/{id}").status() == 200
  }

  (shown, targets) = (ana.get("{url}/files/{id}"), repairs_of(ana.get("{url}/repairs"), id))
  var harmed = Map<Text, Text>()
  for i, (name, _) in links {
    target = targets.get(name) else continue
    if shown.json_at("links.{i}.reaches").contains(target) { continue }
    harmed[name] = ana.get("{url}/files/{target}").text_at("path")
  }

  harmed
}

// The twin is in another project, so that it can have the very same path.
test "a drawing that waits counts among the files that its own links open, as its twin does" (
  other: Folder,
  is_first: Bool,
  meanwhile: Events,
) {
  set_time_limit(5m)
  with_server(() => {
    office = open_office()
    events = [Event.search_folhas(other, is_first)] + meanwhile + [Event.search(other, other)]
    expect harm_to_namesake(office, true, events)
      == harm_to_namesake(new_project(office.lia, office.ana, office.beto), false, events)
  })
}

// The number of the links in a preview, and of the repairs once it's approved.
fn listed_and_repaired(office: Office, proposal: Str) -> (Int, Int) {
  listed = office.lia.get("{proposal}/preview").int_at("links.size")
  expect look_and_approve(office.lia, proposal).status() == 200
  (listed, office.ana.get("{office.url}/repairs").int_at("repairs.size"))
}

test "a held file stays behind when its folder moves, and waits though it now captures nothing" {
  with_server(() => {
    office = open_office()
    Office { url, lia, ana, .. } = office
    make_move(office, [], ["lib"])
    _ = upload(ana, url, "lib/selo.dwg")
    _ = upload(ana, url, "f/1.dwg", [("selo", "selo.dwg")])
    held = upload(ana, url, "f/selo.dwg")
    expect held.status() == 202

    move = propose(ana, url, [("f", "g")])
    preview = lia.get("{move}/preview")
    expect preview.int_at("files.size") == 1 and preview.text_at("files.0.to") == "g/1.dwg"
    expect look_and_approve(lia, move).status() == 200

    proposal = "{url}/proposals/{held.text_at("id")}"
    expect lia.get(proposal).text_at("status") == "waiting"
    expect listed_and_repaired(office, proposal) == (0, 0)
    expect ana.get("{url}/files/{held.text_at("id")}").text_at("path") == "f/selo.dwg"
  })
}

// Holds f/selo.dwg, whose link reaches nothing yet, and returns its proposal's address.
fn hold_title_block(office: Office) -> Text {
  Office { url, ana, .. } = office
  make_move(office, [], ["lib"])
  _ = upload(ana, url, "lib/selo.dwg")
  _ = upload(ana, url, "f/1.dwg", [("selo", "selo.dwg")])
  make_move(office, [], [])
  held = upload(ana, url, "f/selo.dwg", [("own", `C:\obra\selo.dwg`)])
  expect held.status() == 202
  "{url}/proposals/{held.text_at("id")}"
}

test "a held drawing's link that comes to open the drawing itself needs no repair" {
  with_server(() => {
    office = open_office()
    proposal = hold_title_block(office)
    make_move(office, [], ["f", "lib"])
    expect office.lia.get("{proposal}/preview").text_at("links.0.drawing.path") == "f/1.dwg"
    expect listed_and_repaired(office, proposal) == (1, 1)
  })
}

test "a held drawing's link to itself is misdirected once a namesake comes first" {
  with_server(() => {
    office = open_office()
    proposal = hold_title_block(office)
    make_move(office, [], ["f", "lib"])
    make_move(office, [], ["lib", "f"])
    preview = office.lia.get("{proposal}/preview")
    expect preview.int_at("links.size") == 2 and preview.text_at("links.1.outcome") == "misdirected"
    expect preview.text_at("links.1.target.path") == "f/selo.dwg"
    expect preview.text_at("links.1.suggested") == "selo.dwg"
    expect listed_and_repaired(office, proposal) == (2, 2)
  })
}

test "a held drawing's link opens the drawing itself, though another has its path for a while" {
  with_server(() => {
    office = open_office()
    Office { url, lia, ana, .. } = office
    proposal = hold_title_block(office)
    other = upload(ana, url, "f/selo.dwg").text_at("id")
    expect look_and_approve(lia, "{url}/proposals/{other}").status() == 200
    make_move(office, [], ["f"])
    make_move(office, [("f/selo.dwg", "antigo/selo.dwg")])
    expect listed_and_repaired(office, proposal) == (1, 1)
  })
}
