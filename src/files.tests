import tasks
import server/scenarios { day, kill, start, wait }
import ./scenes {
  Office, begin_upload, open_office, send_content, sign_up, upload, upload_body, with_server,
}

with scenarios

test "a member sends a file's bytes, and a stranger can't" {
  with_server(() => {
    Office { url, ana, .. } = open_office()
    sent = ana.call_with_bytes("POST", "{url}/contents", "abc")
    expect sent.status() == 201 and sent.int_at("size") == 3
    expect sent.text_at("sha256").starts_with("ba7816bf8f01cfea")
    expect sign_up("zeca").call_with_bytes("POST", "{url}/contents", "abc").status() == 404
  })
}

test "a file's bytes and links come back as they were sent, even after a crash" {
  with_server(() => {
    Office { url, lia, ana, .. } = open_office()
    bytes: List<u8> = [0, 255, 13, 10, 0xc3]
    id = upload(ana, url, "Folhas/Térreo.dwg", [("base", `..\base\eixos.dwg`)], bytes).text_at("id")

    kill()
    start([])
    expect lia.get("{url}/files/{id}/content").bytes() == bytes
    file = lia.get("{url}/files/{id}")
    expect file.text_at("path") == "Folhas/Térreo.dwg" and file.text_at("author") == "ana"
    expect file.json_at("links")
      == `[{"name":"base","path":"..\\base\\eixos.dwg","reaches":null,"via":null}]`
  })
}

test "a link finds a file that's uploaded later" {
  with_server(() => {
    Office { url, ana, .. } = open_office()
    sheet = upload(ana, url, "folhas/01.dwg", [("base", "../base/térreo.dwg")]).text_at("id")
    base = upload(ana, url, "BASE/TÉRREO.DWG").text_at("id")
    shown = ana.get("{url}/files/{sheet}")
    expect shown.text_at("links.0.reaches.id") == base and shown.text_at("links.0.via") == "path"
  })
}

test "a new file never replaces a file or a folder, and its bytes can be used after a refusal" {
  with_server(() => {
    Office { url, ana, .. } = open_office()
    expect upload(ana, url, "a/b/x.dwg").status() == 201
    content = send_content(ana, url, "drawing")
    for (path, status) in [
      ("A/b/X.dwg", 409),
      ("a/b", 409),
      ("a/b/x.dwg/y", 409),
      ("../x", 400),
      ("a/b/x", 201),
      ("y", 404),
    ] {
      expect ana.post("{url}/files", upload_body(path, content)).status() == status
    }
  })
}

test "of two uploads to one path at once, one is refused" {
  with_server(() => {
    Office { url, ana, beto, .. } = open_office()
    authors = [ana, beto]
    statuses =
      simulate(only: [], () => tasks.map_index(2, i => upload(authors[i], url, "x.dwg").status()))
    expect statuses.sorted() == [201, 409]
  })
}

test "a drawing has up to 500 links, each with a name of its own" {
  with_server(() => {
    Office { url, ana, .. } = open_office()
    expect upload(ana, url, "x.dwg", [("base", "a.dwg"), ("base", "b.dwg")]).status() == 400
    expect upload(ana, url, "x.dwg", [("base", "a/")]).status() == 400
    expect upload(ana, url, "x.dwg", List.filled_by(501, i => ("{i}", "a.dwg"))).status() == 400
    expect upload(ana, url, "x.dwg", List.filled_by(500, i => ("{i}", "a.dwg"))).status() == 201
  })
}

test "bytes that no file took are gone after a day" {
  with_server(() => {
    Office { url, ana, .. } = open_office()
    body = begin_upload(ana, url, "x.dwg")
    wait(day + 1m)
    expect ana.post("{url}/files", body).status() == 404
  })
}

test "files are listed by path, a page or a folder at a time" {
  with_server(() => {
    Office { url, ana, .. } = open_office()
    for path in ["b/y.dwg", "bc/z.dwg", "B/x.dwg", "a.dwg"] { _ = upload(ana, url, path) }
    first = ana.get("{url}/files?limit=3")
    expect first.text_at("files.0.path") == "a.dwg" and first.text_at("files.1.path") == "B/x.dwg"
    expect ana.get("{url}/files?from={first.text_at("next")}").text_at("files.0.path") == "bc/z.dwg"
    expect ana.get("{url}/files?path=b").int_at("files.size") == 2
    expect ana.get("{url}/files?path=b/x.dwg").int_at("files.size") == 1
  })
}
