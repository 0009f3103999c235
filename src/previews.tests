import server/scenarios
import ./scenes { Office, move_body, open_office, upload, upload_floor, with_server }

with scenarios

test "a preview lists what a folder move would break, with the paths to use, and changes nothing" {
  with_server(() => {
    office = open_office()
    Office { url, beto, .. } = office
    (base, sheet) = upload_floor(office)
    preview = beto.post("{url}/previews", move_body([("base", "arq/Fundação")]))
    expect preview.json_at("files") == json.encode([
      Placement { id: base, from: "base/terreo.dwg", to: "arq/Fundação/terreo.dwg" },
    ])
    expect preview.json_at("links") == json.encode([
      EffectView {
        outcome: :broken,
        drawing: FileName { id: sheet, path: "folhas/01.dwg" },
        author: "ana",
        link: "floor",
        path: "../base/terreo.dwg",
        target: FileName { id: base, path: "arq/Fundação/terreo.dwg" },
        reaches: none,
        suggested: "../arq/Fundação/terreo.dwg",
      },
    ])

    expect beto.get("{url}/files/{sheet}").text_at("links.0.reaches.path") == "base/terreo.dwg"
  })
}

test "a preview shows which file a misdirected link would open" {
  with_server(() => {
    office = open_office()
    Office { url, beto, .. } = office
    _ = upload_floor(office)
    other = upload(beto, url, "estudo/terreo.dwg").text_at("id")
    preview = beto.post("{url}/previews", move_body([("base", "old"), ("estudo", "base")]))
    expect preview.text_at("links.0.outcome") == "misdirected"
    expect preview.text_at("links.0.reaches.id") == other
    expect preview.text_at("links.0.suggested") == "../old/terreo.dwg"
  })
}

test "a move that can't be made is refused, with the path that's at fault" {
  with_server(() => {
    office = open_office()
    _ = upload_floor(office)
    refused = office.ana.post("{office.url}/previews", move_body([("base", "folhas/01.dwg")]))
    expect refused.status() == 409 and refused.text_at("error") == "path_taken"
    expect refused.text_at("path") == "folhas/01.dwg"
    expect office.ana.post("{office.url}/previews", move_body([("base", "../out")])).status() == 400
  })
}

test "a preview's links come in pages, which have the same digest and counts" {
  with_server(() => {
    Office { url, ana, .. } = open_office()
    _ = upload(ana, url, "x.dwg")
    _ = upload(ana, url, "sheet.dwg", [("a", "x.dwg"), ("b", "x.dwg"), ("c", "x.dwg")])
    body = move_body([("x.dwg", "y.dwg")])
    first = ana.post("{url}/previews?limit=2", body)
    expect first.int_at("links.size") == 2
      and first.int_at("broken") == 3
      and first.int_at("misdirected") == 0
    last = ana.post("{url}/previews?limit=1&from={first.int_at("next")}", body)
    expect last.text_at("links.0.link") == "c" and not last.body.contains(`"next"`)
    expect last.text_at("digest") == first.text_at("digest")
    expect ana.post("{url}/previews?from=9", body).int_at("links.size") == 0
  })
}
