import tasks
import server/attachments
import server/scenarios { wait }
import ./scenes {
  Office, begin_upload, look_and_approve, make_move, open_office, upload, upload_floor,
  upload_revision, upload_title_block, with_server,
}
import ./sheet { state_without_history }

with scenarios

test "an upload that would capture a link is held, and its approval opens a repair" {
  with_server(() => {
    office = open_office()
    Office { url, lia, ana, beto } = office
    sheet = upload_title_block(office)
    path = each("folhas/selo.dwg", "FOLHAS/Selo.DWG", "first/selo.dwg")
    held = upload(each(beto, lia), url, path)
    expect held.status() == 202 and held.text_at("upload") == path
    expect ana.get(sheet).text_at("links.0.reaches.path") == "lib/selo.dwg"

    proposal = "{url}/proposals/{held.text_at("id")}"
    expect lia.get("{proposal}/content").body == path
    expect lia.get("{proposal}/preview").text_at("links.0.outcome") == "misdirected"
    expect look_and_approve(lia, proposal).status() == 200
    expect ana.get(sheet).text_at("links.0.reaches.id") == held.text_at("id")
    expect ana.get("{url}/repairs?mine=true").text_at("repairs.0.suggested") == "../lib/selo.dwg"
  })
}

test "a rejected upload leaves no file and no bytes" {
  with_server(() => {
    office = open_office()
    Office { url, lia, beto, .. } = office
    _ = upload_title_block(office)
    proposal = "{url}/proposals/{upload(beto, url, "folhas/selo.dwg").text_at("id")}"
    expect lia.post("{proposal}/reject", "").status() == 200
    expect lia.get("{proposal}/content").status() == 404
    expect lia.get("{url}/files").int_at("files.size") == 2
  })
}

test "a namesake that no link would reach isn't held" {
  with_server(() => {
    office = open_office()
    _ = upload_title_block(office)
    expect upload(office.beto, office.url, "estudo/selo.dwg").status() == 201
  })
}

test "among many houses, a floor is held only for the links whose paths lead to it" {
  with_server(() => {
    office = open_office()
    Office { url, lia, ana, .. } = office
    make_move(office, [], ["lib"])
    _ = upload(ana, url, "lib/planta.dwg")
    for house in 1..=5 {
      _ = upload(ana, url, "casas/{house}/folhas/01.dwg", [("floor", "../base/planta.dwg")])
    }

    _ = upload(ana, url, "geral/01.dwg", [("floor", `x\..\..\CASAS\2\base\planta.dwg`)])
    expect upload(ana, url, "casas/6/base/planta.dwg").status() == 201
    held = upload(ana, url, "casas/2/base/planta.dwg")
    expect held.status() == 202

    preview = lia.get("{url}/proposals/{held.text_at("id")}/preview")
    listed = List.filled_by(preview.int_at("links.size"), i => {
      ["drawing.path", "outcome", "suggested"]
        .map(field => preview.text_at("links.{i}.{field}"))
        .join(" ")
    })

    expect listed.sorted() == [
      "casas/2/folhas/01.dwg misdirected ../../../lib/planta.dwg",
      `geral/01.dwg misdirected ..\lib\planta.dwg`,
    ]
  })
}

test "a stale copy at a moved file's old path is held, since the broken link would open it" {
  with_server(() => {
    office = open_office()
    _ = upload_floor(office)
    make_move(office, [("base", "arq")])
    expect upload(office.beto, office.url, "base/terreo.dwg").status() == 202
  })
}

test "a held upload can't be approved once its path is taken" {
  with_server(() => {
    office = open_office()
    Office { url, lia, beto, .. } = office
    _ = upload_title_block(office)
    held = [1, 2].map(_ => "{url}/proposals/{upload(beto, url, "folhas/selo.dwg").text_at("id")}")
    body = scenes.approval(lia, held[1])
    expect look_and_approve(lia, held[0]).status() == 200
    expect lia.post("{held[1]}/approve", body).text_at("error") == "path_taken"
  })
}

test "when a drawing and a namesake arrive at once, the drawing keeps the file that it first reached" {
  with_server(() => {
    office = open_office()
    Office { url, ana, beto, .. } = office
    _ = upload_title_block(office)
    authors = [ana, beto]
    bodies = [
      begin_upload(ana, url, "cortes/aa.dwg", [("selo", "selo.dwg")]),
      begin_upload(beto, url, "cortes/selo.dwg"),
    ]
    replies =
      simulate(only: [], () => tasks.map_index(2, i => authors[i].post("{url}/files", bodies[i])))

    now = ana.get("{url}/files/{replies[0].text_at("id")}")
    expect now.json_at("links") == replies[0].json_at("links")
    expect (replies[1].status() == 202) == (now.text_at("links.0.via") == "search_folder")
  })
}

test "of two revisions of the same one, the later is refused" {
  with_server(() => {
    office = open_office()
    Office { url, ana, beto, .. } = office
    (base, sheet) = upload_floor(office)
    authors = [ana, beto]
    statuses = simulate(
      only: [],
      () => tasks.map_index(2, i => upload_revision(authors[i], url, base, 1, []).status()),
    )
    expect statuses.sorted() == [200, 409]
    expect ana.get("{url}/files/{base}/content").body
      == if statuses[0] == 200 { "ana" } else { "beto" }
    expect ana.get("{url}/files/{sheet}").text_at("links.0.reaches.id") == base
  })
}

test "a revision changes a file's bytes, author and upload time, and a move changes none" {
  with_server(() => {
    office = open_office()
    Office { url, ana, beto, .. } = office
    first = upload(ana, url, "base/terreo.dwg", bytes: "a floor")
    expect first.int_at("revision") == 1
    file = "{url}/files/{first.text_at("id")}"

    wait(1s)
    revised = upload_revision(beto, url, first.text_at("id"), 1, [], bytes: "another floor")
    expect revised.int_at("revision") == 2 and revised.text_at("author") == "beto"
    expect revised.text_at("uploaded") != first.text_at("uploaded")

    wait(1s)
    make_move(office, [("base", "arq/base")])
    expect ana.get(file).body == revised.body.replace("base/", "arq/base/")
    expect ana.get("{file}/content").body == "another floor"
  })
}

test "the longest list of links fits when its accents are escaped, as Python's JSON has them" {
  with_server(() => {
    Office { url, ana, .. } = open_office()
    links = List.filled_by(500, i => (i.zero_pad(3) + "é".repeat(126), "é".repeat(250)))
    body = begin_upload(ana, url, "01.dwg", links).replace("é", `\u00e9`)
    expect ana.post("{url}/files", body).status() == 201
  })
}

test "a file that was stored before revisions were kept remembers nothing older than its present one" {
  var state = state_without_history()
  third = File { ..state.file("p", "sheet"), revision: 3, bytes: attachments.fake_file("third") }
  save_revision(
    edit state,
    "p",
    "sheet",
    third,
    [NamedLink { name: "floor", path: "../base/terreo.dwg" }],
    Set(),
  )
  expect state.repairs.size() == 0
  expect history.find(state, "p", "sheet", 2).bytes == attachments.fake_file("second")
  expect history.find(state, "p", "sheet", 1) fails error.Error { status: 404, .. }
}
