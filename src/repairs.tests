import server/scenarios
import ./scenes { Office, make_move, open_office, upload, upload_floor, with_server }

with scenarios

test "an approved move gives the drawing's author a repair" {
  with_server(() => {
    office = open_office()
    Office { url, ana, beto, .. } = office
    (base, sheet) = upload_floor(office)
    make_move(office, [("base", "arq/base")])
    mine = ana.get("{url}/repairs?mine=true")
    expect mine.int_at("repairs.size") == 1 and mine.text_at("repairs.0.drawing.id") == sheet
    expect mine.text_at("repairs.0.link") == "floor" and mine.json_at("repairs.0.reaches") == "null"
    expect mine.text_at("repairs.0.target.id") == base
    expect mine.text_at("repairs.0.suggested") == "../arq/base/terreo.dwg"
    expect beto.get("{url}/repairs?mine=true").int_at("repairs.size") == 0
    expect beto.get("{url}/repairs").text_at("repairs.0.author") == "ana"
  })
}

test "a suggestion follows both files through later moves, whatever the link reaches meanwhile" {
  with_server(() => {
    office = open_office()
    Office { url, ana, .. } = office
    (base, _) = upload_floor(office)
    other = upload(ana, url, "estudo/terreo.dwg").text_at("id")
    make_move(office, [("base", "a"), ("estudo", "base")])
    expect ana.get("{url}/repairs").text_at("repairs.0.reaches.id") == other

    make_move(office, [("a", "b"), ("folhas", "c/folhas")])
    repairs = ana.get("{url}/repairs")
    expect repairs.int_at("repairs.size") == 1 and repairs.text_at("repairs.0.target.id") == base
    expect repairs.text_at("repairs.0.suggested") == "../../b/terreo.dwg"
  })
}

test "a move that takes a search folder along needs no repairs, and one that doesn't does" {
  with_server(() => {
    office = open_office()
    Office { url, ana, .. } = office
    make_move(office, [], ["lib"])
    _ = upload(ana, url, "lib/selo.dwg")
    sheet = upload(ana, url, "01.dwg", [("selo", `C:\obra\selo.dwg`)])
    expect sheet.text_at("links.0.via") == "search_folder"

    make_move(office, [("lib", "comum")], ["comum"])
    expect ana.get(url).json_at("search_folders") == `["comum"]`
    expect ana.get("{url}/repairs").int_at("repairs.size") == 0
    make_move(office, [("comum", "outro")])
    expect ana.get("{url}/repairs").text_at("repairs.0.suggested") == "outro/selo.dwg"
  })
}
