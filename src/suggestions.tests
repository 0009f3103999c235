// Scenes about how a suggestion is written, in previews and in the repair list.
import server/scenarios { Reply }
import ./scenes {
  Office, look_and_approve, make_move, move_body, open_office, propose, upload, with_server,
}
import ./sheet { Sheet }

with scenarios

// Names the links "0", "1" and so on.
fn numbered(paths: [Text]) -> List<(Text, Text)> {
  List.filled_by(paths.size, i => ("{i}", copy paths[i]))
}

// A floor at base/terreo.dwg, and a sheet at folhas/01.dwg with these links.
fn sheet_with(links: List<Text>, search_folders: List<Text> = []) -> Sheet {
  office = open_office()
  make_move(office, [], search_folders)
  floor = upload(office.ana, office.url, "base/terreo.dwg").text_at("id")
  id = upload(office.beto, office.url, "folhas/01.dwg", numbered(links)).text_at("id")
  Sheet { url: "{office.url}/files/{id}", office, floor }
}

fn suggestions(reply: Reply, list: Str) -> List<Text> {
  List.filled_by(reply.int_at("{list}.size"), i => reply.text_at("{list}.{i}.suggested"))
}

fn previewed(sheet: Sheet, from: Str, to: Str, search_folders: List<Text>? = none) -> List<Text> {
  body = move_body([(from, to)], search_folders)
  suggestions(sheet.office.ana.post("{sheet.office.url}/previews", body), "links")
}

fn proposed(sheet: Sheet, proposal: Str) -> List<Text> {
  suggestions(sheet.office.lia.get("{proposal}/preview"), "links")
}

fn listed(sheet: Sheet) -> List<Text> { suggestions(sheet.repairs(), "repairs") }

// Uploads a file that has to be held, and returns its proposal's address.
fn hold(sheet: Sheet, path: Str, links: List<Text> = []) -> Text {
  held = upload(sheet.office.ana, sheet.office.url, path, numbered(links))
  expect held.status() == 202
  "{sheet.office.url}/proposals/{held.text_at("id")}"
}

test "a suggestion has backslashes if its link has only those, even when it comes back" {
  with_server(() => {
    sheet = sheet_with([`..\base\terreo.dwg`, "../base/terreo.dwg", `..\base/terreo.dwg`])
    plain = "../arq/base/terreo.dwg"
    wanted: List<Text> = [`..\arq\base\terreo.dwg`, plain, plain]
    expect previewed(sheet, "base", "arq/base") == wanted
    proposal = propose(sheet.office.ana, sheet.office.url, [("base", "arq/base")])
    expect proposed(sheet, proposal) == wanted
    expect look_and_approve(sheet.office.lia, proposal).status() == 200
    expect listed(sheet) == wanted

    expect sheet.revise(1, "second", numbered([plain, plain, plain])).status() == 200
    expect listed(sheet).is_empty()
    expect sheet.restore(2, 1).status() == 200
    expect listed(sheet) == wanted
  })
}

test "a link that names a folder gets a relative path, though a search folder found it" {
  with_server(() => {
    sheet = sheet_with([`C:\obra\terreo.dwg`, "./terreo.dwg"], ["base"])
    expect previewed(sheet, "base/terreo.dwg", "base/piso.dwg")
      == [`..\base\piso.dwg`, "../base/piso.dwg"]
    expect previewed(sheet, "base/terreo.dwg", "folhas/piso.dwg") == ["piso.dwg", "piso.dwg"]
  })
}

test "a link that only Windows could follow reaches nothing, and gets no suggestion" {
  with_server(() => {
    sheet = sheet_with(["C:terreo.dwg", "terreo.dwg.", `C:\terreo.dwg`], ["base"])
    Office { url, ana, .. } = sheet.office
    shown = ana.get(sheet.url)
    expect shown.json_at("links.0.reaches") == "null" and shown.json_at("links.1.reaches") == "null"
    expect shown.text_at("links.2.via") == "search_folder"

    preview = ana.post("{url}/previews", move_body([("base", "arq")]))
    expect preview.text_at("links.0.link") == "2" and preview.text_at("links.0.outcome") == "broken"
    expect suggestions(preview, "links") == [`..\arq\terreo.dwg`]
  })
}

test "a held file's preview follows the separators of its own links, and of those that it captures" {
  with_server(() => {
    sheet = sheet_with([`..\novo\terreo.dwg`], ["base"])
    _ = upload(sheet.office.ana, sheet.office.url, "base/eixos.dwg")
    held = hold(sheet, "novo/terreo.dwg", [`..\base\eixos.dwg`])
    make_move(sheet.office, [("base/eixos.dwg", "grade/eixos.dwg")])
    expect proposed(sheet, held) == [`..\base\terreo.dwg`, `..\grade\eixos.dwg`]
    preview = sheet.office.lia.get("{held}/preview")
    expect preview.text_at("links.0.outcome") == "misdirected"
    expect preview.text_at("links.1.outcome") == "broken"
  })
}

test "a bare link is given its file's new name, as the file spells it" {
  with_server(() => {
    sheet = sheet_with(["TERREO.dwg"], ["base", "biblioteca"])
    expect previewed(sheet, "base/terreo.dwg", "biblioteca/Pav-Térreo.dwg") == ["Pav-Térreo.dwg"]
    make_move(sheet.office, [("base/terreo.dwg", "biblioteca/Pav-Térreo.dwg")])
    expect listed(sheet) == ["Pav-Térreo.dwg"]
    correct = each("Pav-Térreo.dwg", `..\biblioteca\Pav-Térreo.dwg`)
    expect sheet.revise(1, "second", numbered([correct])).json_at("open_repairs") == "[]"
  })
}

test "a preview suggests a name only directly in a search folder that the move would leave" {
  with_server(() => {
    sheet = sheet_with(["terreo.dwg"], ["base"])
    floor = "base/terreo.dwg"
    expect previewed(sheet, floor, "arq/piso.dwg") == ["../arq/piso.dwg"]
    expect previewed(sheet, floor, "arq/piso.dwg", ["arq"]) == ["piso.dwg"]
    expect previewed(sheet, floor, "base/antigos/terreo.dwg") == ["../base/antigos/terreo.dwg"]
    expect previewed(sheet, floor, "base/piso.dwg", []) == ["../base/piso.dwg"]
    expect previewed(sheet, floor, "piso.dwg", ["."]) == ["piso.dwg"]
  })
}

test "an open repair follows today's search folders, and the link in the current revision" {
  with_server(() => {
    sheet = sheet_with(["terreo.dwg"], ["base"])
    make_move(sheet.office, [("base/terreo.dwg", "arq/piso.dwg")])
    expect listed(sheet) == ["../arq/piso.dwg"]
    make_move(sheet.office, [], ["arq"])
    expect listed(sheet) == ["piso.dwg"]
    expect sheet.revise(1, "second", numbered([`..\errado\x.dwg`])).status() == 200
    expect listed(sheet) == [`..\arq\piso.dwg`]
    expect sheet.revise(2, "third", []).status() == 200
    expect listed(sheet) == ["../arq/piso.dwg"]
    expect sheet.restore(3, 1).status() == 200
    expect listed(sheet) == ["piso.dwg"]
  })
}

// In the next three, no link has the floor's new name, so only the suggestion meets its namesake.
test "a name isn't suggested if it would open a namesake" {
  with_server(() => {
    sheet = sheet_with(["terreo.dwg"], ["first", "base", "last"])
    wanted = upload_each_namesake(sheet)
    expect previewed(sheet, "base/terreo.dwg", "base/piso.dwg") == [wanted]
    make_move(sheet.office, [("base/terreo.dwg", "base/piso.dwg")])
    expect listed(sheet) == [wanted]
    expect sheet.revise(1, "second", numbered([wanted])).json_at("open_repairs") == "[]"
  })
}

test "a held file's preview looks for namesakes of a captured link's target" {
  with_server(() => {
    sheet = sheet_with(["terreo.dwg"], ["first", "base", "last"])
    wanted = upload_each_namesake(sheet)
    make_move(sheet.office, [("base/terreo.dwg", "base/piso.dwg")])
    expect proposed(sheet, hold(sheet, "base/terreo.dwg")) == [wanted]
  })
}

test "a held file's preview looks for namesakes of its own links' targets" {
  with_server(() => {
    sheet = sheet_with(["selo.dwg"], ["first", "base", "last"])
    wanted = upload_each_namesake(sheet)
    _ = upload(sheet.office.ana, sheet.office.url, "base/selo.dwg")
    held = hold(sheet, "folhas/selo.dwg", ["terreo.dwg", "selo.dwg"])  // It links to itself too.
    make_move(sheet.office, [("base/terreo.dwg", "base/piso.dwg")])
    expect proposed(sheet, held) == ["../base/selo.dwg", wanted]
  })
}

// Uploads a namesake of base/piso.dwg, and returns what a bare link in folhas should then be given.
fn upload_each_namesake(sheet: Sheet) -> Text {
  (path, wanted) = each(
    ("folhas/PISO.dwg", "../base/piso.dwg"),
    ("first/piso.dwg", "../base/piso.dwg"),
    ("last/piso.dwg", "piso.dwg"),
  )
  expect upload(sheet.office.ana, sheet.office.url, path).status() == 201
  wanted
}

test "a name stops being suggested, and mends nothing, once a namesake gets in its way" {
  with_server(() => {
    sheet = sheet_with(["terreo.dwg"], ["base"])
    make_move(sheet.office, [("base/terreo.dwg", "base/piso.dwg")])
    expect listed(sheet) == ["piso.dwg"]
    expect upload(sheet.office.ana, sheet.office.url, "folhas/piso.dwg").status() == 201
    expect listed(sheet) == ["../base/piso.dwg"]
    expect sheet.revise(1, "second", numbered(["piso.dwg"])).json_at("open_repairs") == `["0"]`
  })
}
