import json
import tasks
import server/scenarios
import ./scenes {
  Office, approval, look_and_approve, make_move, move_body, open_office, propose, upload,
  upload_floor, upload_revision, with_server,
}

with scenarios

test "a move waits, even a lead's, and its preview keeps up with the project" {
  with_server(() => {
    office = open_office()
    Office { url, lia, beto, .. } = office
    (base, _) = upload_floor(office)
    proposal = propose(lia, url, [("base", "arq")])
    expect beto.get("{url}/proposals").text_at("proposals.0.move.steps.0.to") == "arq"
    expect beto.get("{url}/files/{base}").text_at("path") == "base/terreo.dwg"
    expect lia.get("{proposal}/preview").int_at("links.size") == 1

    _ = upload(beto, url, "corte.dwg", [("floor", "base/terreo.dwg")])
    expect lia.get("{proposal}/preview").int_at("links.size") == 2
    _ = upload(beto, url, "arq/terreo.dwg")
    expect lia.get("{proposal}/preview").text_at("error") == "path_taken"
  })
}

test "a move that's empty or can't be made isn't kept" {
  with_server(() => {
    Office { url, ana, .. } = open_office()
    expect ana.post("{url}/moves", "\{}").status() == 400
    expect ana.post("{url}/moves", move_body([("a", "b")])).text_at("error") == "nothing_to_move"
    expect ana.get("{url}/proposals").int_at("proposals.size") == 0
  })
}

test "a lead or its proposer can reject a move, once" {
  with_server(() => {
    office = open_office()
    Office { url, lia, ana, beto } = office
    _ = upload_floor(office)
    for decider in [lia, ana] {
      proposal = propose(ana, url, [("base", "arq")])
      expect beto.post("{proposal}/reject", "").status() == 403
      expect decider.post("{proposal}/reject", "").text_at("status") == "rejected"
      expect decider.post("{proposal}/reject", "").text_at("error") == "already_decided"
      expect beto.get(proposal).text_at("decided_by") == decider.name
    }

    expect ana.get("{url}/proposals").int_at("proposals.size") == 0
    expect ana.get("{url}/proposals?status=rejected").int_at("proposals.size") == 2
  })
}

test "only a lead approves a move, and the file keeps its id and its bytes" {
  with_server(() => {
    office = open_office()
    Office { url, lia, ana, .. } = office
    (base, _) = upload_floor(office)
    proposal = propose(ana, url, [("base", "arq")])
    body = approval(ana, proposal)
    expect ana.post("{proposal}/approve", body).status() == 403
    expect lia.post("{proposal}/approve", body).text_at("status") == "approved"
    expect lia.post("{proposal}/approve", body).text_at("error") == "already_decided"
    expect ana.get("{url}/files/{base}").text_at("path") == "arq/terreo.dwg"
    expect ana.get("{url}/files/{base}/content").body == "base/terreo.dwg"
  })
}

test "a move of a floor previews its sheet's link as broken, and opens one repair" {
  with_server(() => {
    Office { url, lia, ana, beto } = open_office()
    base = upload(ana, url, "base/terreo.dwg").text_at("id")
    sheet = upload(beto, url, "folhas/01.dwg", [("floor", "../base/terreo.dwg")])
    expect sheet.int_at("revision") == 1 and sheet.text_at("links.0.reaches.id") == base

    proposal = propose(ana, url, [("base", "arq/base")])
    preview = lia.get("{proposal}/preview")
    expect preview.int_at("broken") == 1 and preview.int_at("links.size") == 1
    expect look_and_approve(lia, proposal).text_at("by") == "ana"
    expect beto.get("{url}/repairs?mine=true").int_at("repairs.size") == 1
  })
}

test "a lead can't approve an effect that they haven't seen, but other uploads don't get in the way" {
  with_server(() => {
    office = open_office()
    Office { url, lia, ana, .. } = office
    _ = upload_floor(office)
    proposal = propose(ana, url, [("base", "arq")])
    body = approval(lia, proposal)
    _ = upload(ana, url, "memorial.pdf")
    expect approval(lia, proposal) == body

    _ = if each(true, false) {
      upload(ana, url, "corte.dwg", [("floor", "base/terreo.dwg")])
    } else {
      upload(ana, url, "base/new.dwg")
    }

    expect lia.post("{proposal}/approve", body).text_at("error") == "stale_preview"
    expect look_and_approve(lia, proposal).status() == 200
  })
}

test "a drawing that arrives during an approval is never broken unseen" {
  with_server(() => {
    office = open_office()
    Office { url, lia, ana, .. } = office
    _ = upload_floor(office)
    proposal = propose(ana, url, [("base", "arq")])
    body = approval(lia, proposal)
    replies = simulate(only: [], () => tasks.map_index(2, i => {
      if i == 0 {
        lia.post("{proposal}/approve", body)
      } else {
        upload(ana, url, "corte.dwg", [("floor", "base/terreo.dwg")])
      }
    }))

    // If the approval won, the link was already dangling when it was uploaded, and its author saw
    // so.
    was_dangling = replies[1].json_at("links.0.reaches") == "null"
    expect replies[0].status() == if was_dangling { 200 } else { 409 }
  })
}

test "of two moves of one folder that are approved at once, one is refused" {
  with_server(() => {
    office = open_office()
    Office { url, lia, ana, .. } = office
    (base, _) = upload_floor(office)
    proposals = ["a", "b"].map(folder => propose(ana, url, [("base", folder)]))
    bodies = proposals.map(proposal => approval(lia, proposal))
    statuses = simulate(
      only: [],
      () => tasks.map_index(2, i => lia.post("{proposals[i]}/approve", bodies[i]).status()),
    )
    expect statuses.sorted() == [200, 409]
    expect ana.get("{url}/files/{base}").text_at("path")
      == if statuses[0] == 200 { "a/terreo.dwg" } else { "b/terreo.dwg" }
  })
}

// The next tests each change one thing in a preview, so each part of the digest has to count.
// Returns the preview as it is afterward.
fn expect_stale(office: Office, proposal: Str, change: fn()) -> scenarios.Reply {
  body = approval(office.lia, proposal)
  change()
  expect office.lia.post("{proposal}/approve", body).text_at("error") == "stale_preview"
  expect office.lia.get(proposal).text_at("status") == "waiting"
  preview = office.lia.get("{proposal}/preview")
  expect look_and_approve(office.lia, proposal).status() == 200
  preview
}

test "a preview is stale once a link that would break would open another file" {
  with_server(() => {
    office = open_office()
    Office { url, ana, .. } = office
    _ = upload_floor(office)
    make_move(office, [], ["first", "lib"])
    if each(false, true) { _ = upload(ana, url, "lib/terreo.dwg") }
    preview = expect_stale(office, propose(ana, url, [("base", "arq")]), () => {
      expect upload(ana, url, "first/terreo.dwg").status() == 201
    })

    expect preview.int_at("links.size") == 1 and preview.text_at("links.0.outcome") == "misdirected"
    expect preview.text_at("links.0.reaches.path") == "first/terreo.dwg"
  })
}

test "a preview is stale once the same link belongs to another file" {
  with_server(() => {
    office = open_office()
    Office { url, ana, .. } = office
    (_, sheet) = upload_floor(office)
    other = upload(ana, url, "estudo/terreo.dwg").text_at("id")
    preview = expect_stale(office, propose(ana, url, [("folhas", "arq/folhas")]), () => {
      // The link is away while the floors trade places, and comes back relinked, so it gets no
      // repair.
      _ = upload_revision(ana, url, sheet, 1, [])
      make_move(office, [("base", "estudo"), ("estudo", "base")])
      _ = upload_revision(ana, url, sheet, 2, [("floor", "../base/terreo.dwg")], ["floor"])
    })

    expect preview.int_at("links.size") == 1 and preview.text_at("links.0.outcome") == "broken"
    expect ana.get("{url}/repairs").text_at("repairs.0.target.id") == other
  })
}

test "a preview is stale once its link is respelled, renamed or dropped" {
  with_server(() => {
    office = open_office()
    Office { url, ana, .. } = office
    (_, sheet) = upload_floor(office)
    revisions: List<List<(Text, Text)>> = [
      [("floor", `..\base\terreo.dwg`)],
      [("ground", "../base/terreo.dwg")],
      [],
    ]
    links = revisions[each(0..3)]
    _ = expect_stale(office, propose(ana, url, [("base", "arq")]), () => {
      expect upload_revision(ana, url, sheet, 1, links).status() == 200
    })
  })
}

test "a preview is stale once the search folders change, even if no link would notice" {
  with_server(() => {
    office = open_office()
    _ = upload_floor(office)
    make_move(office, [], ["one", "two"])
    folders: List<Text> = if each(true, false) { ["two", "one"] } else { [] }
    proposal = propose(office.ana, office.url, [("base", "arq")])
    _ = expect_stale(office, proposal, () => make_move(office, [], folders))
    expect office.ana.get(office.url).json_at("search_folders") == json.encode(folders)
  })
}

test "a held upload's preview is stale once it would capture another link" {
  with_server(() => {
    office = open_office()
    Office { url, ana, beto, .. } = office
    make_move(office, [], ["lib"])
    _ = upload(beto, url, "lib/selo.dwg")
    _ = upload(ana, url, "01.dwg", [("selo", "selo.dwg")])
    proposal = "{url}/proposals/{upload(beto, url, "selo.dwg").text_at("id")}"
    _ = expect_stale(office, proposal, () => {
      expect upload(ana, url, "02.dwg", [("selo", "selo.dwg")]).status() == 201
    })

    expect ana.get("{url}/repairs").int_at("repairs.size") == 2
  })
}

test "a preview isn't stale when only a suggestion's text has changed" {
  with_server(() => {
    office = open_office()
    Office { url, lia, ana, .. } = office
    _ = upload_floor(office)
    proposal = propose(ana, url, [("base", "arq")])
    body = approval(lia, proposal)
    expect lia.get("{proposal}/preview").text_at("links.0.suggested") == "../arq/terreo.dwg"

    make_move(office, [("folhas", "arq")])
    expect lia.get("{proposal}/preview").text_at("links.0.suggested") == "terreo.dwg"
    expect lia.post("{proposal}/approve", body).status() == 200
  })
}

test "a preview isn't stale when only a drawing's author has changed, and the repair is theirs" {
  with_server(() => {
    office = open_office()
    Office { url, lia, ana, .. } = office
    (_, sheet) = upload_floor(office)
    proposal = propose(ana, url, [("base", "arq")])
    body = approval(lia, proposal)
    expect upload_revision(lia, url, sheet, 1, [("floor", "../base/terreo.dwg")]).status() == 200
    expect lia.get("{proposal}/preview").text_at("links.0.author") == "lia"
    expect lia.post("{proposal}/approve", body).status() == 200
    expect lia.get("{url}/repairs?mine=true").int_at("repairs.size") == 1
    expect ana.get("{url}/repairs?mine=true").int_at("repairs.size") == 0
  })
}

test "one move's digest doesn't approve another" {
  with_server(() => {
    office = open_office()
    Office { url, lia, ana, .. } = office
    _ = upload_floor(office)
    (seen, unseen) = (propose(ana, url, [("base", "a")]), propose(ana, url, [("base", "b")]))
    expect lia.post("{unseen}/approve", approval(lia, seen)).text_at("error") == "stale_preview"
  })
}
