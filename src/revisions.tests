import tasks
import server/scenarios { Reply, becomes_true, count_files_containing, kill, start, wait }
import ./scenes {
  Office, begin_revision, make_move, move_body, restore_body, sign_up, upload, upload_revision,
  with_server,
}
import ./sheet { first_sheet, mended_sheet, new_link, old_link, state_without_history }

with scenarios

fn listed(page: Reply, field: Str) -> Text {
  List
    .filled_by(page.int_at("revisions.size"), i => page.json_at("revisions.{i}.{field}"))
    .join(" ")
}

test "every revision is listed and downloads, even after a crash" {
  with_server(() => {
    sheet = mended_sheet()
    if each(false, true) {
      kill()
      start([])
    }

    page = sheet.get("revisions")
    expect listed(page, "revision") == "2 1" and listed(page, "size") == "6 5"
    expect listed(page, "kept") == "true true"
    expect sheet.get("revisions/1/content").body == "first"
    expect sheet.get("revisions/2/content").body == "second"
    floor = json.object().put("id", sheet.floor).put("path", "arq/base/terreo.dwg")
    link =
      json.object().put("name", "floor").put("path", "../base/terreo.dwg").object("target", floor)
    expect sheet.get("revisions/1").json_at("links") == "[{link.finish()}]"
    expect sheet.get("revisions/1").int_at("size") == 5
    for number in ["0", "3", "-1", "x"] {
      expect sheet.get("revisions/{number}").status() == 404
      expect sheet.get("revisions/{number}/content").status() == 404
    }
  })
}

test "every revision downloads under the name that its file has now" {
  with_server(() => {
    sheet = first_sheet()
    Office { url, ana, .. } = sheet.office
    expect upload_revision(ana, url, sheet.floor, 1, []).status() == 200
    make_move(sheet.office, [("base/terreo.dwg", "base/piso.dwg")])
    for route in ["content", "revisions/1/content"] {
      download = ana.get("{url}/files/{sheet.floor}/{route}")
      expect download.header("content-disposition").contains(`filename="piso.dwg"`)
    }
  })
}

test "a revision is listed the same before and after another member replaces it" {
  with_server(() => {
    sheet = first_sheet()
    Office { url, ana, .. } = sheet.office
    (file, before) = (ana.get(sheet.url), sheet.get("revisions"))
    for field in ["revision", "author", "uploaded", "size", "sha256"] {
      expect before.json_at("revisions.0.{field}") == file.json_at(field)
    }

    wait(1s)
    expect ana.put(sheet.url, begin_revision(ana, url, 1, [])).status() == 200
    after = sheet.get("revisions")
    expect after.json_at("revisions.1") == before.json_at("revisions.0")
    expect listed(after, "author") == `"ana" "beto"`
  })
}

test "each revision is on one page, even if more arrive between pages" {
  with_server(() => {
    sheet = mended_sheet()
    count = each(2, 4)
    for replaces in 2..count { _ = sheet.revise(replaces, "more", []) }
    limit = each(1..=4)
    var from = ""
    for i, numbers in List.filled_by(count, i => "{count - i}").chunks(limit).list() {
      page = sheet.get("revisions?limit={limit}&from={from}")
      expect listed(page, "revision") == numbers.join(" ")
      expect page.body.contains("next") == not numbers.has("1")
      if not numbers.has("1") { from = page.text_at("next") }
      expect sheet.revise(count + i, "meanwhile", []).status() == 200
    }
  })
}

test "a cursor that isn't from this history gets its first page" {
  with_server(() => {
    sheet = mended_sheet()
    Office { url, ana, .. } = sheet.office
    _ = upload_revision(ana, url, sheet.floor, 1, [])
    other = ana.get("{url}/files/{sheet.floor}/revisions?limit=1").text_at("next")
    for from in [other, "1", "x"] {
      expect listed(sheet.get("revisions?from={from}"), "revision") == "2 1"
    }
  })
}

test "a link's target is its repair's, or else what it opens, until its revision is replaced" {
  with_server(() => {
    sheet = first_sheet()
    Office { url, ana, .. } = sheet.office
    _ = sheet.revise(1, "second", [
      ("floor", "../base/terreo.dwg"),
      ("logo", "logo.png"),
      ("roof", "teto.dwg"),
    ])
    _ = upload(ana, url, "estudo/terreo.dwg")
    make_move(sheet.office, [("base", "arq"), ("estudo", "base")])
    expect sheet.get("revisions/2").json_at("links.2.target") == "null"
    roof = upload(ana, url, "folhas/teto.dwg").text_at("id")
    current = sheet.get("revisions/2")
    expect current.text_at("links.0.target.id") == sheet.floor
    expect current.json_at("links.1.target") == "null"
      and current.text_at("links.2.target.id") == roof

    // From here on, only the targets' paths change.
    _ = sheet.revise(2, "third", [])
    _ = upload(ana, url, "folhas/logo.png")
    make_move(sheet.office, [("folhas/teto.dwg", "cobertura.dwg")])
    expect sheet.get("revisions/2").body == current.body.replace("folhas/teto.dwg", "cobertura.dwg")
  })
}

test "an earlier revision's links are in no preview, and hold no upload" {
  with_server(() => {
    Office { url, ana, .. } = mended_sheet().office
    preview = ana.post("{url}/previews", move_body([("arq", "obra")]))
    expect preview.int_at("links.size") == 1 and preview.int_at("broken") == 1
    expect upload(ana, url, "base/terreo.dwg").status() == 201
  })
}

test "a lead discards an earlier revision's bytes, and all else about it stays" {
  with_server(() => {
    sheet = mended_sheet()
    _ = sheet.restore(2, 1)
    before = sheet.get("revisions/1").body
    refused = sheet.office.ana.delete("{sheet.url}/revisions/1/content")
    expect refused.status() == 403 and refused.text_at("error") == "not_lead"
    expect [1, 1, 3, 0, 4].map(number => sheet.discard(number).status())
      == [204, 204, 409, 404, 404]
    expect sheet.discard(3).text_at("error") == "is_current"
    if each(false, true) {
      kill()
      start([])
    }

    expect listed(sheet.get("revisions"), "kept") == "true true false"
    expect sheet.get("revisions/1").body == before.replace(`"kept":true`, `"kept":false`)
    for reply in [sheet.get("revisions/1/content"), sheet.restore(3, 1)] {
      expect reply.status() == 410 and reply.text_at("error") == "discarded"
    }

    expect sheet.get("revisions/3/content").body == "first"
    expect sheet.revise(3, "4", new_link).json_at("open_repairs") == "[]"
    expect sheet.discard(3).status() == 204
    expect sheet.revise(4, "5", old_link).json_at("open_repairs") == `["floor"]`
  })
}

test "a discard is refused for its caller first, and a restore for its revision before `relinked`" {
  with_server(() => {
    sheet = first_sheet()
    expect sheet.revise(1, "second", old_link).status() == 200
    for number in [2, 9] {
      refused = sheet.office.ana.delete("{sheet.url}/revisions/{number}/content")
      expect refused.status() == 403 and refused.text_at("error") == "not_lead"
    }

    expect sheet.discard(1).status() == 204
    for (number, status, code) in [
      (1, 410, "discarded"),
      (2, 409, "is_current"),
      (9, 404, "not_found"),
    ] {
      refused = sheet.restore(2, number, ["roof"])
      expect refused.status() == status and refused.text_at("error") == code
    }
  })
}

test "bytes leave the disk once every revision that has them is discarded" {
  with_server(() => {
    sheet = first_sheet()
    _ = sheet.revise(1, "a large drawing", [])
    _ = sheet.restore(2, 1)
    _ = sheet.restore(3, 2)
    _ = sheet.restore(4, 1)
    (one, other) = each((2, 4), (4, 2))
    expect sheet.discard(one).status() == 204
    wait(1m)
    expect sheet.get("revisions/{other}/content").body == "a large drawing"
    expect count_files_containing("a large drawing") == 1
    expect sheet.discard(other).status() == 204
    expect becomes_true(1m, () => count_files_containing("a large drawing") == 0)
  })
}

test "a restore that meets a discard gets the whole file, or is refused" {
  with_server(() => {
    sheet = mended_sheet()
    statuses = simulate(only: [], () => tasks.map_index(2, i => {
      if i == 0 { sheet.restore(2, 1).status() } else { sheet.discard(1).status() }
    }))

    expect statuses == [200, 204] or statuses == [410, 204]
    wait(10s)
    expect sheet.get("content").body == if statuses[0] == 200 { "first" } else { "second" }
  })
}

test "an outsider gets 404 from every route of a history" {
  with_server(() => {
    url = mended_sheet().url
    zeca = sign_up("zeca")
    for route in ["revisions", "revisions/1", "revisions/1/content"] {
      expect zeca.get("{url}/{route}").status() == 404
    }

    expect zeca.post("{url}/restore", restore_body(2, 1)).status() == 404
    expect zeca.delete("{url}/revisions/1/content").status() == 404
  })
}

test "a file that was stored before revisions were kept starts its history at its present one" {
  var state = state_without_history()
  expect page_of(state, "p", "sheet", Paging {}).revisions.map(it => it.revision) == [2]
  history.keep_current(edit state, "p", "sheet")
  _ = state.files.update(("p", "sheet"), file => { file.revision = 3 })
  page = page_of(state, "p", "sheet", Paging { limit: 2 })
  expect page.revisions.map(it => it.revision) == [3, 2] and page.next is none
}
