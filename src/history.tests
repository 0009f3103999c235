// Old links that come back, in an upload or a restore.
import json
import tasks
import server/scenarios { kill, start }
import ./scenes {
  Office, make_move, move_body, send_content, sent_links, upload, upload_revision, with_server,
}
import ./sheet { first_sheet, mended_sheet, new_link, old_link }

with scenarios

test "an old copy's link gets a repair, and a file that would take its place is held" {
  with_server(() => {
    sheet = mended_sheet()
    kill()
    start([])
    expect sheet.revise(2, "first", old_link).json_at("open_repairs") == `["floor"]`
    repairs = sheet.repairs()
    expect repairs.text_at("repairs.0.suggested") == "../arq/base/terreo.dwg"
    expect repairs.json_at("repairs.0.proposal") == "null"
    expect upload(sheet.office.ana, sheet.office.url, "base/terreo.dwg").status() == 202
  })
}

test "an old link that opens another drawing gets a repair, unless it's relinked" {
  with_server(() => {
    sheet = mended_sheet()
    other = upload(sheet.office.ana, sheet.office.url, "base/terreo.dwg")
    expect other.status() == 201
    expect sheet.revise(2, "3", old_link).json_at("open_repairs") == `["floor"]`
    repairs = sheet.repairs()
    expect repairs.text_at("repairs.0.reaches.id") == other.text_at("id")
    expect repairs.text_at("repairs.0.target.id") == sheet.floor
    expect repairs.text_at("repairs.0.suggested") == "../arq/base/terreo.dwg"

    expect sheet.revise(3, "4", old_link, ["floor"]).json_at("open_repairs") == `["floor"]`
    expect sheet.revise(4, "5", new_link).json_at("open_repairs") == "[]"
    expect sheet.revise(5, "6", old_link, ["floor"]).json_at("open_repairs") == "[]"
    expect sheet.revise(6, "7", old_link).json_at("open_repairs") == "[]"

    // A restore goes by the revision that's restored, and not by the newest.
    expect sheet.restore(7, 1).json_at("open_repairs") == `["floor"]`
    expect sheet.repairs().text_at("repairs.0.target.id") == sheet.floor
  })
}

test "relinking one link doesn't excuse another" {
  with_server(() => {
    links = old_link + [("roof", "teto.dwg")]
    expect mended_sheet().revise(2, "3", links, ["roof", "roof"]).json_at("open_repairs")
      == `["floor"]`
  })
}

test "relinking a name that the revision doesn't have changes nothing" {
  with_server(() => {
    sheet = mended_sheet()
    Office { url, beto, .. } = sheet.office
    before = sheet.get("revisions").body
    body = json.object()
      .put("replaces", 2)
      .put("content", send_content(beto, url, "third"))
      .put("links", sent_links(old_link))
      .put("relinked", "NAMES")
      .finish()
    for names in [`["roof"]`, `["floor","Floor"]`, `[""]`] {
      expect beto.put(sheet.url, body.replace(`"NAMES"`, names)).status() == 400
    }

    expect sheet.get("revisions").body == before and sheet.repairs().int_at("repairs.size") == 0
    expect beto.put(sheet.url, body.replace(`"NAMES"`, "null")).json_at("open_repairs")
      == `["floor"]`
  })
}

test "a name or a text that this drawing never had opens no repair" {
  with_server(() => {
    sheet = mended_sheet()
    Office { url, ana, .. } = sheet.office
    links: List<(Text, Text)> = [("Floor", "../base/terreo.dwg"), ("floor", "../BASE/terreo.dwg")]
    expect sheet.revise(2, "3", links).json_at("open_repairs") == "[]"
    expect upload(ana, url, "folhas/02.dwg", old_link).json_at("open_repairs") == "[]"
    other = upload(ana, url, "folhas/03.dwg").text_at("id")
    expect upload_revision(ana, url, other, 1, old_link).json_at("open_repairs") == "[]"
  })
}

test "a link that last belonged to no file opens no repair, whatever it belonged to before" {
  with_server(() => {
    sheet = mended_sheet()
    _ = sheet.revise(2, "3", old_link, ["floor"])
    _ = sheet.revise(3, "4", [])
    expect sheet.revise(4, "5", old_link).json_at("open_repairs") == "[]"
  })
}

test "a link that mends its repair doesn't get another, though it once belonged to another file" {
  with_server(() => {
    sheet = first_sheet()
    _ = upload(sheet.office.ana, sheet.office.url, "estudo/terreo.dwg")
    _ = sheet.revise(1, "2", [("floor", "../estudo/terreo.dwg")])
    make_move(sheet.office, [("base", "arq"), ("estudo", "base")])
    expect sheet.repairs().text_at("repairs.0.suggested") == "../base/terreo.dwg"
    expect sheet.revise(2, "3", old_link).json_at("open_repairs") == "[]"
  })
}

test "a restore gives back an earlier revision's bytes and links, and opens and closes repairs" {
  with_server(() => {
    sheet = mended_sheet()
    Office { url, ana, .. } = sheet.office
    restored = sheet.restore(2, 1)
    expect restored.status() == 200 and restored.body == ana.get(sheet.url).body
    expect restored.int_at("revision") == 3 and restored.text_at("author") == "ana"
    expect restored.text_at("links.0.path") == "../base/terreo.dwg"
    expect restored.json_at("open_repairs") == `["floor"]` and sheet.get("content").body == "first"
    mine = ana.get("{url}/repairs?mine=true")
    expect mine.text_at("repairs.0.suggested") == "../arq/base/terreo.dwg"
    expect mine.json_at("repairs.0.proposal") == "null"
    expect upload(ana, url, "base/terreo.dwg").status() == 202

    expect sheet.restore(3, 2).int_at("revision") == 4
    expect sheet.get("content").body == "second" and sheet.repairs().int_at("repairs.size") == 0
    expect sheet.get("revisions").int_at("revisions.0.restored_from") == 2

    _ = sheet.revise(4, "fifth", new_link)
    page = sheet.get("revisions")
    expect List.filled_by(5, i => page.json_at("revisions.{i}.restored_from")).join(" ")
      == "null 2 1 null null"
  })
}

test "a restore that's refused changes nothing, and a stale one is refused first" {
  with_server(() => {
    sheet = mended_sheet()
    before = sheet.get("revisions").body
    for revision in 0..=3 {
      expect sheet.restore(1, revision, ["roof"]).text_at("error") == "stale_revision"
    }

    current = sheet.restore(2, 2)
    expect current.status() == 409 and current.text_at("error") == "is_current"
    for revision in [-1, 0, 3, Int.max_value()] {
      expect sheet.restore(2, revision).status() == 404
    }

    expect sheet.restore(2, 1, ["roof"]).status() == 400
    expect sheet.get("revisions").body == before
    expect sheet.restore(2, 1, ["floor"]).json_at("open_repairs") == "[]"
  })
}

test "a restored link belongs to the file that it had come to open, though it was sent with none" {
  with_server(() => {
    sheet = mended_sheet()
    Office { url, ana, .. } = sheet.office
    third = sheet.revise(2, "3", [("Floor", "../base/terreo.dwg"), ("roof", "../base/teto.dwg")])
    expect third.json_at("open_repairs") == "[]"
    roof = upload(ana, url, "base/teto.dwg")
    expect roof.status() == 201 and sheet.revise(3, "4", []).status() == 200
    expect sheet.get("revisions/3").json_at("links.0.target") == "null"
    expect sheet.get("revisions/3").text_at("links.1.target.id") == roof.text_at("id")

    expect ana.post("{url}/previews", move_body([("base", "cobertura")])).int_at("links.size") == 0
    make_move(sheet.office, [("base", "cobertura")])
    expect sheet.restore(4, 3).json_at("open_repairs") == `["roof"]`
    expect sheet.repairs().text_at("repairs.0.suggested") == "../cobertura/teto.dwg"
  })
}

test "a restored drawing stays where it is, and needs no repair if a search folder finds its floor" {
  with_server(() => {
    sheet = first_sheet()
    _ = sheet.revise(1, "2", [])
    is_searched = each(false, true)
    make_move(sheet.office, [("folhas", "exec/folhas")], if is_searched { ["base"] } else { [] })
    restored = sheet.restore(2, 1)
    expect restored.text_at("path") == "exec/folhas/01.dwg"
    if is_searched {
      expect restored.json_at("open_repairs") == "[]"
    } else {
      expect sheet.repairs().text_at("repairs.0.suggested") == "../../base/terreo.dwg"
    }
  })
}

test "of a restore and an upload at once, one is refused, and no revision is lost" {
  with_server(() => {
    sheet = mended_sheet()
    statuses = simulate(only: [], () => tasks.map_index(2, i => {
      if i == 0 { sheet.restore(2, 1).status() } else { sheet.revise(2, "third", []).status() }
    }))

    expect statuses.sorted() == [200, 409] and sheet.get("revisions").int_at("revisions.size") == 3
    expect sheet.get("content").body == if statuses[0] == 200 { "first" } else { "third" }
    expect sheet.get("revisions/2/content").body == "second"
  })
}

test "whatever fails, a restore, its repair and the revision that it replaces are saved together" {
  set_time_limit(120s)
  with_server(() => {
    sheet = mended_sheet()
    reply = simulate(() => sheet.restore(2, 1))
    is_restored = sheet.get("content").body == "first"
    if reply.end is :status(200) { expect is_restored }
    expect sheet.repairs().int_at("repairs.size") == if is_restored { 1 } else { 0 }
    expect sheet.get("revisions").int_at("revisions.size") == if is_restored { 3 } else { 2 }
    expect sheet.get("revisions/2/content").body == "second"
  })
}
