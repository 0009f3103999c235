// Scenes about how a suggestion is written, in previews and in the repair list.
import server/scenarios { Reply }
import ./scenes {
  look_and_approve, make_move, move_body, open_office, propose, upload, with_server,
}
import ./sheet { Sheet }

with scenarios

// Names the links "0", "1" and so on.
fn numbered(paths: [Text]) -> List<(Text, Text)> {
  List.filled_by(paths.size, i => ("{i}", copy paths[i]))
}

// A floor at base/terreo.dwg, and a sheet at folhas/01.dwg with these links.
fn sheet_with(links: List<Text>, search_folders: List<Text> = []) -> Sheet {
  office = open_office()
  make_move(office, [], search_folders)
  floor = upload(office.ana, office.url, "base/terreo.dwg").text_at("id")
  id = upload(office.beto, office.url, "folhas/01.dwg", numbered(links)).text_at("id")
  Sheet { url: "{office.url}/files/{id}", office, floor }
}

fn suggestions(reply: Reply, list: Str) -> List<Text> {
  List.filled_by(reply.int_at("{list}.size"), i => reply.text_at("{list}.{i}.suggested"))
}

fn previewed(sheet: Sheet, from: Str, to: Str, search_folders: List<Text>? = none) -> List<Text> {
  body = move_body([(from, to)], search_folders)
  suggestions(sheet.office.ana.post("{sheet.office.url}/previews", body), "links")
}

fn proposed(sheet: Sheet, proposal: Str) -> List<Text> {
  suggestions(sheet.office.lia.get("{proposal}/preview"), "links")
}

fn listed(sheet: Sheet) -> List<Text> { suggestions(sheet.repairs(), "repairs") }

// Uploads a file that has to be held, and returns its proposal's address.
fn hold(sheet: Sheet, path: Str, links: List<Text> = []) -> Text {
  held = upload(sheet.office.ana, sheet.office.url, path, numbered(links))
  expect held.status() == 202
  "{sheet.office.url}/proposals/{held.text_at("id")}"
}

test "a suggestion has backslashes if its link has only those, even when it comes back" {
  with_server(() => {
    sheet = sheet_with([`..\base\terreo.dwg`, "../base/terreo.dwg", `..\base/terreo.dwg`])
    plain = "../arq/base/terreo.dwg"
    wanted: List<Text> = [`..\arq\base\terreo.dwg`, plain, plain]
    expect previewed(sheet, "base", "arq/base") == wanted
    proposal = propose(sheet.office.ana, sheet.office.url, [("base", "arq/base")])
    expect proposed(sheet, proposal) == wanted
    expect look_and_approve(sheet.office.lia, proposal).status() == 200
    expect listed(sheet) == wanted

    expect sheet.revise(1, "second", numbered([plain, plain, plain])).status() == 200
    expect listed(sheet).is_empty()
    expect sheet.restore(2, 1).status() == 200
    expect listed(sheet) == wanted
  })
}

test "a link that names a folder gets a relative path, though a search folder found it" {
  with_server(() => {
    sheet = sheet_with([`C:\obra\terreo.dwg`, "./terreo.dwg"], ["base"])
    expect previewed(sheet, "base/terreo.dwg", "base/piso.dwg")
      == [`..\base\piso.dwg`, "../base/piso.dwg"]
    expect previewed(sheet, "base/terreo.dwg", "folhas/piso.dwg") == ["piso.dwg", "piso.dwg"]
  })
}

test "a held file's preview follows the separators of its own links, and of those that it captures" {
  with_server(() => {
    sheet = sheet_with([`..\novo\terreo.dwg`], ["base"])
    _ = upload(sheet.office.ana, sheet.office.url, "base/eixos.dwg")
    held = hold(sheet, "novo/terreo.dwg", [`..\base\eixos.dwg`])
    make_move(sheet.office, [("base/eixos.dwg", "grade/eixos.dwg")])
    expect proposed(sheet, held) == [`..\base\terreo.dwg`, `..\grade\eixos.dwg`]
    preview = sheet.office.lia.get("{held}/preview")
    expect preview.text_at("links.0.outcome") == "misdirected"
    expect preview.text_at("links.1.outcome") == "broken"
  })
}
