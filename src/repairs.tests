import tasks
import server/scenarios { wait }
import ./scenes {
  Office, approval, begin_revision, look_and_approve, make_move, open_office, propose, upload,
  upload_floor, upload_revision, with_server,
}

with scenarios

test "an approved move gives the drawing's author a repair" {
  with_server(() => {
    office = open_office()
    Office { url, ana, beto, .. } = office
    (base, sheet) = upload_floor(office)
    make_move(office, [("base", "arq/base")])
    mine = ana.get("{url}/repairs?mine=true")
    expect mine.int_at("repairs.size") == 1 and mine.text_at("repairs.0.drawing.id") == sheet
    expect mine.text_at("repairs.0.link") == "floor" and mine.json_at("repairs.0.reaches") == "null"
    expect mine.text_at("repairs.0.target.id") == base
    expect mine.text_at("repairs.0.suggested") == "../arq/base/terreo.dwg"
    expect beto.get("{url}/repairs?mine=true").int_at("repairs.size") == 0
    expect beto.get("{url}/repairs").text_at("repairs.0.author") == "ana"
  })
}

test "a suggestion follows both files through later moves, whatever the link reaches meanwhile" {
  with_server(() => {
    office = open_office()
    Office { url, ana, .. } = office
    (base, _) = upload_floor(office)
    other = upload(ana, url, "estudo/terreo.dwg").text_at("id")
    make_move(office, [("base", "a"), ("estudo", "base")])
    expect ana.get("{url}/repairs").text_at("repairs.0.reaches.id") == other

    make_move(office, [("a", "b"), ("folhas", "c/folhas")])
    repairs = ana.get("{url}/repairs")
    expect repairs.int_at("repairs.size") == 1 and repairs.text_at("repairs.0.target.id") == base
    expect repairs.text_at("repairs.0.suggested") == "../../b/terreo.dwg"
  })
}

test "a repair keeps its proposal and its time when a later move misdirects its link" {
  with_server(() => {
    office = open_office()
    Office { url, lia, ana, .. } = office
    _ = upload_floor(office)
    move = look_and_approve(lia, propose(ana, url, [("base", "arq")])).text_at("id")
    first = ana.get("{url}/repairs")
    expect first.text_at("repairs.0.proposal") == move

    expect upload(ana, url, "novo/terreo.dwg").status() == 201
    wait(1s)
    make_move(office, [("novo", "base"), ("arq", "obra")])
    later = ana.get("{url}/repairs")
    expect later.int_at("repairs.size") == 1 and later.text_at("repairs.0.proposal") == move
    expect later.text_at("repairs.0.opened") == first.text_at("repairs.0.opened")
    expect later.text_at("repairs.0.reaches.path") == "base/terreo.dwg"
    expect later.text_at("repairs.0.suggested") == "../obra/terreo.dwg"
  })
}

test "a removed member's repair stays listed, and her move can still be approved" {
  with_server(() => {
    office = open_office()
    Office { url, lia, ana, .. } = office
    _ = upload_floor(office)
    make_move(office, [("base", "arq")])
    proposal = propose(ana, url, [("arq", "obra")])
    expect lia.delete("{url}/members/ana").status() == 204
    expect lia.get("{url}/repairs").text_at("repairs.0.author") == "ana"
    expect lia.get("{url}/repairs?mine=true").int_at("repairs.size") == 0

    approved = look_and_approve(lia, proposal)
    expect approved.status() == 200
    expect approved.text_at("by") == "ana" and approved.text_at("decided_by") == "lia"
    expect lia.get("{url}/repairs").text_at("repairs.0.suggested") == "../obra/terreo.dwg"
  })
}

test "a move that takes a search folder along needs no repairs, and one that doesn't does" {
  with_server(() => {
    office = open_office()
    Office { url, ana, .. } = office
    make_move(office, [], ["lib"])
    _ = upload(ana, url, "lib/selo.dwg")
    sheet = upload(ana, url, "01.dwg", [("selo", `C:\obra\selo.dwg`)])
    expect sheet.text_at("links.0.via") == "search_folder"

    make_move(office, [("lib", "comum")], ["comum"])
    expect ana.get(url).json_at("search_folders") == `["comum"]`
    expect ana.get("{url}/repairs").int_at("repairs.size") == 0
    make_move(office, [("comum", "outro")])
    expect ana.get("{url}/repairs").text_at("repairs.0.suggested") == `outro\selo.dwg`
  })
}

test "a repair stays open until the drawing comes with a link that reaches the target" {
  with_server(() => {
    office = open_office()
    Office { url, ana, .. } = office
    (_, sheet) = upload_floor(office)
    _ = upload(ana, url, "estudo/terreo.dwg")
    make_move(office, [("base", "arq")])
    attempts: List<List<(Text, Text)>> = [
      [("floor", "../base/terreo.dwg")],
      [("floor", "../estudo/terreo.dwg")],
      [("floor", "../base/terreo.dwg"), ("other", "../arq/terreo.dwg")],
      [],
    ]

    for i, links in attempts {
      expect upload_revision(ana, url, sheet, i + 1, links).json_at("open_repairs") == `["floor"]`
      expect ana.get("{url}/repairs").text_at("repairs.0.suggested") == "../arq/terreo.dwg"
    }

    correct = each("../arq/terreo.dwg", `..\ARQ\Terreo.dwg`)
    expect upload_revision(ana, url, sheet, 5, [("floor", correct)]).json_at("open_repairs") == "[]"
    expect ana.get("{url}/repairs").int_at("repairs.size") == 0
  })
}

test "moving the file back doesn't close a repair, and nor does uploading the target" {
  with_server(() => {
    office = open_office()
    Office { url, ana, .. } = office
    (base, sheet) = upload_floor(office)
    make_move(office, [("base", "arq")])
    make_move(office, [("arq", "base")])
    expect upload_revision(ana, url, base, 1, []).status() == 200
    expect ana.get("{url}/repairs").text_at("repairs.0.suggested") == "../base/terreo.dwg"
    expect upload_revision(ana, url, sheet, 1, [("floor", "../base/terreo.dwg")])
        .json_at("open_repairs")
      == "[]"
  })
}

test "after two floors trade places, the same two paths are only right the other way around" {
  with_server(() => {
    office = open_office()
    Office { url, ana, beto, .. } = office
    for path in ["1.dwg", "2.dwg"] { _ = upload(ana, url, path) }
    links: List<(Text, Text)> = [("lower", "1.dwg"), ("upper", "2.dwg")]
    section = upload(ana, url, "corte.dwg", links).text_at("id")
    make_move(office, [("1.dwg", "2.dwg"), ("2.dwg", "1.dwg")])

    // Whoever uploaded the drawing last has its repairs.
    expect upload_revision(beto, url, section, 1, links).int_at("open_repairs.size") == 2
    expect beto.get("{url}/repairs?mine=true").int_at("repairs.size") == 2
    expect upload_revision(beto, url, section, 2, [("lower", "2.dwg"), ("upper", "1.dwg")])
        .int_at("open_repairs.size")
      == 0
  })
}

test "a repair that's applied just as its target moves again stays open, or is previewed again" {
  with_server(() => {
    office = open_office()
    Office { url, lia, ana, .. } = office
    (base, sheet) = upload_floor(office)
    make_move(office, [("base", "arq")])
    proposal = propose(ana, url, [("arq", "final")])
    digest = approval(lia, proposal)
    revision = begin_revision(ana, url, 1, [("floor", "../arq/terreo.dwg")])
    replies = simulate(only: [], () => tasks.map_index(2, i => {
      if i == 0 {
        lia.post("{proposal}/approve", digest)
      } else {
        ana.put("{url}/files/{sheet}", revision)
      }
    }))

    repairs = ana.get("{url}/repairs")
    expect replies[1].status() == 200
    if replies[0].status() == 200 {
      expect repairs.text_at("repairs.0.suggested") == "../final/terreo.dwg"
    } else {
      expect replies[0].text_at("error") == "stale_preview" and repairs.int_at("repairs.size") == 0
      expect ana.get("{url}/files/{sheet}").text_at("links.0.reaches.id") == base
    }
  })
}
