// What people outside a project can find out about it.
import server/scenarios
import server/two_worlds
import ./scenes {
  Office, look_and_approve, make_move, move_body, open_office, propose, sign_up, upload,
  upload_floor, upload_revision, with_server,
}

with scenarios

type Outsider = stranger | removed_member

// This plays the scene with its secret part and without it, and fails if any route sends the
// outsider a byte that differs.
//
// Each client tries every combination of the scene's words and numbers in each route's path, and
// stet ends a run at about 280,000 requests. So a run has one outsider, and the paths here are of
// just two lengths, since a file's size is one of those numbers.
fn keep_secrets_from(kind: Outsider) {
  two_worlds.run(with_server, worlds => {
    office = open_office()
    Office { url, lia, ana, .. } = office
    (_, sheet) = upload_floor(office)
    waiting = propose(ana, url, [("base", "arq")])
    make_move(office, [], ["base"])
    _ = upload(ana, url, "obra/0001.dwg", [("floor", "terreo.dwg")])

    // Zeca's drawing has links that the other project's files would satisfy.
    zeca = sign_up("zeca")
    own = "/projects/{zeca.post("/projects", `{"name":"Jatobá"}`).text_at("id")}"
    _ = upload(zeca, own, "folhas/01.dwg", [("floor", "../base/terreo.dwg"), ("selo", "selo.dwg")])
    _ = propose(zeca, own, [("folhas", "base")])
    expect lia.delete("{url}/members/beto").status() == 204

    outsider = if kind is :stranger { zeca } else { office.beto }
    _ = worlds.secretly(owner: lia, outsiders: [outsider], () => {
      expect upload(lia, url, "folhas/selo.dwg").status() == 201
      expect upload(lia, url, "obra/terreo.dwg").status() == 202
      expect upload_revision(lia, url, sheet, 1, [("floor", "../base/terreo.dwg")]).status() == 200
      expect look_and_approve(lia, waiting).status() == 200
      expect lia.delete("{url}/members/ana").status() == 204
      lia.post("{url}/moves", move_body([("folhas", "cortes")]))
    })

    // The test can't make up a revision by itself. Only one world has had this one.
    body = `{"replaces":1,"content":"none","links":[]}`
    for project in [url, own] { _ = outsider.put("{project}/files/{sheet}", body) }
  })
}

test "an outsider can't tell what happens in a project, even from a project with the same paths" {
  set_time_limit(10m)
  keep_secrets_from(:stranger)
}

test "a removed member can't tell what happens in a project" {
  set_time_limit(10m)
  keep_secrets_from(:removed_member)
}

test "a cursor from one project shows nothing of it in another" {
  with_server(() => {
    office = open_office()
    Office { url, ana, .. } = office
    _ = upload_floor(office)
    cursor = ana.get("{url}/files?limit=1").text_at("next")
    zeca = sign_up("zeca")
    own = "/projects/{zeca.post("/projects", `{"name":"Jatobá"}`).text_at("id")}"
    expect zeca.get("{own}/files?from={cursor}").int_at("files.size") == 0
  })
}

test "a removed member can't get an earlier reply again by repeating its request" {
  with_server(() => {
    office = open_office()
    Office { url, lia, ana, .. } = office
    _ = upload_floor(office)
    (repeater, body) = (ana.with_header("idempotency-key", "k"), move_body([("base", "arq")]))
    expect repeater.post("{url}/moves", body).contains("arq")
    expect lia.delete("{url}/members/ana").status() == 204
    expect repeater.post("{url}/moves", body).text_at("error") == "already_done"
  })
}
