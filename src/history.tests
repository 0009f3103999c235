// Old links that come back.
import json
import server/scenarios { kill, start }
import ./scenes {
  Office, make_move, send_content, sent_links, upload, upload_revision, with_server,
}
import ./sheet { first_sheet, mended_sheet, new_link, old_link }

with scenarios

test "an old copy's link gets a repair, and a file that would take its place is held" {
  with_server(() => {
    sheet = mended_sheet()
    kill()
    start([])
    expect sheet.revise(2, "first", old_link).json_at("open_repairs") == `["floor"]`
    repairs = sheet.repairs()
    expect repairs.text_at("repairs.0.suggested") == "../arq/base/terreo.dwg"
    expect repairs.json_at("repairs.0.proposal") == "null"
    expect upload(sheet.office.ana, sheet.office.url, "base/terreo.dwg").status() == 202
  })
}

test "an old link that opens another drawing gets a repair, unless it's relinked" {
  with_server(() => {
    sheet = mended_sheet()
    other = upload(sheet.office.ana, sheet.office.url, "base/terreo.dwg")
    expect other.status() == 201
    expect sheet.revise(2, "3", old_link).json_at("open_repairs") == `["floor"]`
    repairs = sheet.repairs()
    expect repairs.text_at("repairs.0.reaches.id") == other.text_at("id")
    expect repairs.text_at("repairs.0.target.id") == sheet.floor
    expect repairs.text_at("repairs.0.suggested") == "../arq/base/terreo.dwg"

    expect sheet.revise(3, "4", old_link, ["floor"]).json_at("open_repairs") == `["floor"]`
    expect sheet.revise(4, "5", new_link).json_at("open_repairs") == "[]"
    expect sheet.revise(5, "6", old_link, ["floor"]).json_at("open_repairs") == "[]"
    expect sheet.revise(6, "7", old_link).json_at("open_repairs") == "[]"
  })
}

test "relinking one link doesn't excuse another" {
  with_server(() => {
    links = old_link + [("roof", "teto.dwg")]
    expect mended_sheet().revise(2, "3", links, ["roof", "roof"]).json_at("open_repairs")
      == `["floor"]`
  })
}

test "relinking a name that the revision doesn't have changes nothing" {
  with_server(() => {
    sheet = mended_sheet()
    Office { url, beto, .. } = sheet.office
    before = sheet.get("revisions").body
    body = json.object()
      .put("replaces", 2)
      .put("content", send_content(beto, url, "third"))
      .put("links", sent_links(old_link))
      .put("relinked", "NAMES")
      .finish()
    for names in [`["roof"]`, `["floor","Floor"]`, `[""]`] {
      expect beto.put(sheet.url, body.replace(`"NAMES"`, names)).status() == 400
    }

    expect sheet.get("revisions").body == before and sheet.repairs().int_at("repairs.size") == 0
    expect beto.put(sheet.url, body.replace(`"NAMES"`, "null")).json_at("open_repairs")
      == `["floor"]`
  })
}

test "a name or a text that this drawing never had opens no repair" {
  with_server(() => {
    sheet = mended_sheet()
    Office { url, ana, .. } = sheet.office
    links: List<(Text, Text)> = [("Floor", "../base/terreo.dwg"), ("floor", "../BASE/terreo.dwg")]
    expect sheet.revise(2, "3", links).json_at("open_repairs") == "[]"
    expect upload(ana, url, "folhas/02.dwg", old_link).json_at("open_repairs") == "[]"
    other = upload(ana, url, "folhas/03.dwg").text_at("id")
    expect upload_revision(ana, url, other, 1, old_link).json_at("open_repairs") == "[]"
  })
}

test "a link that last belonged to no file opens no repair, whatever it belonged to before" {
  with_server(() => {
    sheet = mended_sheet()
    _ = sheet.revise(2, "3", old_link, ["floor"])
    _ = sheet.revise(3, "4", [])
    expect sheet.revise(4, "5", old_link).json_at("open_repairs") == "[]"
  })
}

test "a link that mends its repair doesn't get another, though it once belonged to another file" {
  with_server(() => {
    sheet = first_sheet()
    _ = upload(sheet.office.ana, sheet.office.url, "estudo/terreo.dwg")
    _ = sheet.revise(1, "2", [("floor", "../estudo/terreo.dwg")])
    make_move(sheet.office, [("base", "arq"), ("estudo", "base")])
    expect sheet.repairs().text_at("repairs.0.suggested") == "../base/terreo.dwg"
    expect sheet.revise(2, "3", old_link).json_at("open_repairs") == "[]"
  })
}
