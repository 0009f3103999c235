// Old links that come back, in an upload or a restore.
import tasks
import server/scenarios { kill, start, wait }
import ./scenes {
  Office, begin_revision, make_move, move_body, open_office, upload, upload_revision, with_server,
}
import ./sheet { Sheet, first_sheet, mended_sheet, new_link, old_link }

with scenarios

test "an old copy's link gets a repair, and a file that would take its place is held" {
  with_server(() => {
    sheet = mended_sheet()
    kill()
    start([])
    expect sheet.revise(2, "first", old_link).json_at("open_repairs") == `["floor"]`
    repairs = sheet.repairs()
    expect repairs.text_at("repairs.0.suggested") == "../arq/base/terreo.dwg"
    expect repairs.json_at("repairs.0.proposal") == "null"
    expect upload(sheet.office.ana, sheet.office.url, "base/terreo.dwg").status() == 202
  })
}

test "an old link that opens another drawing gets a repair, unless it's relinked" {
  with_server(() => {
    sheet = mended_sheet()
    other = upload(sheet.office.ana, sheet.office.url, "base/terreo.dwg")
    expect other.status() == 201
    expect sheet.revise(2, "3", old_link).json_at("open_repairs") == `["floor"]`
    repairs = sheet.repairs()
    expect repairs.text_at("repairs.0.reaches.id") == other.text_at("id")
    expect repairs.text_at("repairs.0.target.id") == sheet.floor
    expect repairs.text_at("repairs.0.suggested") == "../arq/base/terreo.dwg"

    expect sheet.revise(3, "4", old_link, ["floor"]).json_at("open_repairs") == `["floor"]`
    expect sheet.revise(4, "5", new_link).json_at("open_repairs") == "[]"
    expect sheet.revise(5, "6", old_link, ["floor"]).json_at("open_repairs") == "[]"
    expect sheet.revise(6, "7", old_link).json_at("open_repairs") == "[]"

    // A restore goes by the revision that's restored, and not by the newest.
    expect sheet.restore(7, 1).json_at("open_repairs") == `["floor"]`
    expect sheet.repairs().text_at("repairs.0.target.id") == sheet.floor
  })
}

test "relinking one link doesn't excuse another" {
  with_server(() => {
    links = old_link + [("roof", "teto.dwg")]
    expect mended_sheet().revise(2, "3", links, ["roof", "roof"]).json_at("open_repairs")
      == `["floor"]`
  })
}

test "relinking a name that the revision doesn't have changes nothing" {
  with_server(() => {
    sheet = mended_sheet()
    Office { url, beto, .. } = sheet.office
    before = sheet.get("revisions").body
    body = begin_revision(beto, url, 2, old_link, relinked: ["NAMES"])
    for names in [`["roof"]`, `["floor","Floor"]`, `[""]`] {
      expect beto.put(sheet.url, body.replace(`["NAMES"]`, names)).status() == 400
    }

    expect sheet.get("revisions").body == before and sheet.repairs().int_at("repairs.size") == 0
    expect beto.put(sheet.url, body.replace(`["NAMES"]`, "null")).json_at("open_repairs")
      == `["floor"]`
  })
}

test "a name or a text that this drawing never had opens no repair" {
  with_server(() => {
    sheet = mended_sheet()
    Office { url, ana, .. } = sheet.office
    links: List<(Text, Text)> = [("Floor", "../base/terreo.dwg"), ("floor", "../BASE/terreo.dwg")]
    expect sheet.revise(2, "3", links).json_at("open_repairs") == "[]"
    expect upload(ana, url, "folhas/02.dwg", old_link).json_at("open_repairs") == "[]"
    other = upload(ana, url, "folhas/03.dwg").text_at("id")
    expect upload_revision(ana, url, other, 1, old_link).json_at("open_repairs") == "[]"
  })
}

test "a link that last belonged to no file opens no repair, whatever it belonged to before" {
  with_server(() => {
    sheet = mended_sheet()
    _ = sheet.revise(2, "3", old_link, ["floor"])
    _ = sheet.revise(3, "4", [])
    expect sheet.revise(4, "5", old_link).json_at("open_repairs") == "[]"
  })
}

test "a link that mends its repair doesn't get another, though it once belonged to another file" {
  with_server(() => {
    sheet = first_sheet()
    _ = upload(sheet.office.ana, sheet.office.url, "estudo/terreo.dwg")
    _ = sheet.revise(1, "2", [("floor", "../estudo/terreo.dwg")])
    make_move(sheet.office, [("base", "arq"), ("estudo", "base")])
    expect sheet.repairs().text_at("repairs.0.suggested") == "../base/terreo.dwg"
    expect sheet.revise(2, "3", old_link).json_at("open_repairs") == "[]"
  })
}

test "a restore gives back an earlier revision's bytes and links, and opens and closes repairs" {
  with_server(() => {
    sheet = mended_sheet()
    Office { url, ana, .. } = sheet.office
    restored = sheet.restore(2, 1)
    expect restored.status() == 200 and restored.body == ana.get(sheet.url).body
    expect restored.int_at("revision") == 3 and restored.text_at("author") == "ana"
    expect restored.text_at("links.0.path") == "../base/terreo.dwg"
    expect restored.json_at("open_repairs") == `["floor"]` and sheet.get("content").body == "first"
    mine = ana.get("{url}/repairs?mine=true")
    expect mine.text_at("repairs.0.suggested") == "../arq/base/terreo.dwg"
    expect mine.json_at("repairs.0.proposal") == "null"
    expect upload(ana, url, "base/terreo.dwg").status() == 202

    expect sheet.restore(3, 2).int_at("revision") == 4
    expect sheet.get("content").body == "second" and sheet.repairs().int_at("repairs.size") == 0
    expect sheet.get("revisions").int_at("revisions.0.restored_from") == 2

    _ = sheet.revise(4, "fifth", new_link)
    page = sheet.get("revisions")
    expect List.filled_by(5, i => page.json_at("revisions.{i}.restored_from")).join(" ")
      == "null 2 1 null null"
  })
}

test "a restore that's refused changes nothing, and a stale one is refused first" {
  with_server(() => {
    sheet = mended_sheet()
    before = sheet.get("revisions").body
    for revision in 0..=3 {
      expect sheet.restore(1, revision, ["roof"]).text_at("error") == "stale_revision"
    }

    current = sheet.restore(2, 2)
    expect current.status() == 409 and current.text_at("error") == "is_current"
    for revision in [-1, 0, 3, Int.max_value()] {
      expect sheet.restore(2, revision).status() == 404
    }

    expect sheet.restore(2, 1, ["roof"]).status() == 400
    expect sheet.get("revisions").body == before
    expect sheet.restore(2, 1, ["floor"]).json_at("open_repairs") == "[]"
  })
}

test "a restored link belongs to the file that it had come to open, though it was sent with none" {
  with_server(() => {
    sheet = mended_sheet()
    Office { url, ana, .. } = sheet.office
    third = sheet.revise(2, "3", [("Floor", "../base/terreo.dwg"), ("roof", "../base/teto.dwg")])
    expect third.json_at("open_repairs") == "[]"
    roof = upload(ana, url, "base/teto.dwg")
    expect roof.status() == 201 and sheet.revise(3, "4", []).status() == 200
    expect sheet.get("revisions/3").json_at("links.0.target") == "null"
    expect sheet.get("revisions/3").text_at("links.1.target.id") == roof.text_at("id")

    expect ana.post("{url}/previews", move_body([("base", "cobertura")])).int_at("links.size") == 0
    make_move(sheet.office, [("base", "cobertura")])
    expect sheet.restore(4, 3).json_at("open_repairs") == `["roof"]`
    expect sheet.repairs().text_at("repairs.0.suggested") == "../cobertura/teto.dwg"
  })
}

test "a restored drawing stays where it is, and needs no repair if a search folder finds its floor" {
  with_server(() => {
    sheet = first_sheet()
    _ = sheet.revise(1, "2", [])
    is_searched = each(false, true)
    make_move(sheet.office, [("folhas", "exec/folhas")], if is_searched { ["base"] } else { [] })
    restored = sheet.restore(2, 1)
    expect restored.text_at("path") == "exec/folhas/01.dwg"
    if is_searched {
      expect restored.json_at("open_repairs") == "[]"
    } else {
      expect sheet.repairs().text_at("repairs.0.suggested") == "../../base/terreo.dwg"
    }
  })
}

test "of a restore and an upload at once, one is refused, and no revision is lost" {
  with_server(() => {
    sheet = mended_sheet()
    statuses = simulate(only: [], () => tasks.map_index(2, i => {
      if i == 0 { sheet.restore(2, 1).status() } else { sheet.revise(2, "third", []).status() }
    }))

    expect statuses.sorted() == [200, 409] and sheet.get("revisions").int_at("revisions.size") == 3
    expect sheet.get("content").body == if statuses[0] == 200 { "first" } else { "third" }
    expect sheet.get("revisions/2/content").body == "second"
  })
}

test "whatever fails, a restore, its repair and the revision that it replaces are saved together" {
  set_time_limit(120s)
  with_server(() => {
    sheet = mended_sheet()
    reply = simulate(() => sheet.restore(2, 1))
    is_restored = sheet.get("content").body == "first"
    if reply.end is :status(200) { expect is_restored }
    expect sheet.repairs().int_at("repairs.size") == if is_restored { 1 } else { 0 }
    expect sheet.get("revisions").int_at("revisions.size") == if is_restored { 3 } else { 2 }
    expect sheet.get("revisions/2/content").body == "second"
  })
}

// The link "x" of s.dwg is a.dwg in revision 1, and `second` in revision 2.
fn sheet_with_two_floors(second: Str = "b.dwg") -> Sheet {
  office = open_office()
  floor = upload(office.ana, office.url, "a.dwg").text_at("id")
  _ = upload(office.ana, office.url, "b.dwg")
  id = upload(office.beto, office.url, "s.dwg", [("x", "a.dwg")]).text_at("id")
  sheet = Sheet { url: "{office.url}/files/{id}", office, floor }
  expect sheet.revise(1, "2", [("x", second)]).status() == 200
  sheet
}

test "a restored link whose path another floor has taken gets a repair to its own" {
  with_server(() => {
    sheet = sheet_with_two_floors()
    make_move(sheet.office, [("a.dwg", "old.dwg"), ("b.dwg", "a.dwg")])
    wait(1s)
    restored = sheet.restore(2, 1)
    expect restored.json_at("open_repairs") == `["x"]`
    repairs = sheet.repairs()
    expect repairs.int_at("repairs.size") == 1 and repairs.json_at("repairs.0.proposal") == "null"
    expect repairs.text_at("repairs.0.reaches.path") == "a.dwg"
    expect repairs.text_at("repairs.0.target.path") == "old.dwg"
    expect repairs.text_at("repairs.0.suggested") == "old.dwg"
    expect repairs.text_at("repairs.0.opened") == restored.text_at("uploaded")
    expect sheet.revise(3, "4", [("x", "old.dwg")]).json_at("open_repairs") == "[]"
  })
}

test "the open repair decides for a link that's uploaded, or restored as relinked" {
  with_server(() => {
    sheet = sheet_with_two_floors()
    make_move(sheet.office, [("a.dwg", "old.dwg"), ("b.dwg", "a.dwg")])
    saved = if each(true, false) {
      sheet.restore(2, 1, ["x"])
    } else {
      sheet.revise(2, "3", [("x", "a.dwg")])
    }

    expect saved.json_at("open_repairs") == "[]"
  })
}

test "a restored link that opens its own floor isn't told to open another" {
  with_server(() => {
    sheet = sheet_with_two_floors()
    make_move(sheet.office, [("b.dwg", "c.dwg")])
    expect sheet.restore(2, 1).json_at("open_repairs") == "[]"
    expect sheet.restore(3, 2).json_at("open_repairs") == `["x"]`
    expect sheet.repairs().text_at("repairs.0.suggested") == "c.dwg"
  })
}

test "when both floors have moved, a restored link's repair leads to its own" {
  with_server(() => {
    sheet = sheet_with_two_floors()
    make_move(sheet.office, [("a.dwg", "old.dwg"), ("b.dwg", "c.dwg")])
    expect sheet.restore(2, 1).json_at("open_repairs") == `["x"]`
    expect sheet.repairs().text_at("repairs.0.suggested") == "old.dwg"
  })
}

test "a restore leaves a repair as it was, if that leads to the restored link's own floor" {
  with_server(() => {
    sheet = sheet_with_two_floors("a.dwg")
    make_move(sheet.office, [("a.dwg", "old.dwg"), ("b.dwg", "c.dwg")])
    before = sheet.repairs()
    wait(1s)
    expect sheet.restore(2, 1).json_at("open_repairs") == `["x"]`
    for field in ["target", "proposal", "opened"] {
      expect sheet.repairs().json_at("repairs.0.{field}") == before.json_at("repairs.0.{field}")
    }
  })
}

test "a repair outlasts a restore whose link is missing, had no target or is relinked" {
  with_server(() => {
    sheet = sheet_with_two_floors("nothing.dwg")
    _ = sheet.revise(2, "3", [])
    _ = sheet.revise(3, "4", [("x", "b.dwg")])
    make_move(sheet.office, [("b.dwg", "c.dwg")])
    before = sheet.repairs()
    revision = each(1, 2, 3)
    expect sheet.restore(4, revision, if revision == 1 { ["x"] } else { [] }).status() == 200
    for field in ["target", "proposal", "opened"] {
      expect sheet.repairs().json_at("repairs.0.{field}") == before.json_at("repairs.0.{field}")
    }
  })
}
