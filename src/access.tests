// What people outside a project can find out about it.
import server/scenarios { Reply, TestClient }
import server/two_worlds
import ./scenes {
  Office, look_and_approve, make_move, move_body, open_office, propose, restore_body, sign_up,
  upload, upload_floor, upload_revision, with_server,
}

with scenarios

// Uploads a file whose one byte is the client's initial.
fn add_file(client: TestClient, url: Str, path: Str, links: List<(Text, Text)> = []) -> Reply {
  upload(client, url, path, links, bytes: client.name.bytes[..1])
}

type Outsider = stranger | removed_member
type Secret = new_files | changes

// This plays the scene with its secret part and without it, and fails if any route sends the
// outsider a byte that differs.
//
// Each client tries every combination of the scene's ids, words and numbers in each route's path,
// and stet can't hold much over 150,000 of those requests in a run. So a run has one outsider and
// one kind of secret, and its files have few sizes and hashes between them.
fn keep_from(kind: Outsider, secret: Secret) {
  // It would follow each of this route's combinations with dozens of reads, so the scene tries it.
  discard = "DELETE /projects/:project/files/:id/revisions/:number/content"
  two_worlds.run(with_server, except: [discard], worlds => {
    office = open_office()
    Office { url, lia, ana, beto } = office
    _ = add_file(beto, url, "base/terreo.dwg")
    sheet = add_file(ana, url, "folhas/01.dwg", [("floor", "../base/terreo.dwg")]).text_at("id")
    waiting = propose(ana, url, if secret is :changes { [("base", "arq")] } else { [] }, ["base"])
    if secret is :new_files {
      expect look_and_approve(lia, waiting).status() == 200
      _ = add_file(ana, url, "01.dwg", [("floor", "terreo.dwg")])
    }

    // The outsider's drawing has links that the other project's files would satisfy.
    outsider = if kind is :stranger { sign_up("zeca") } else { beto }
    own = "/projects/{outsider.post("/projects", `{"name":"Jatobá"}`).text_at("id")}"
    _ = add_file(outsider, own, "folhas/01.dwg", [
      ("floor", "../base/terreo.dwg"),
      ("selo", "selo.dwg"),
    ])
    _ = propose(outsider, own, [("folhas", "base")])
    expect lia.delete("{url}/members/beto").status() == 204

    proposal = worlds.secretly(owner: lia, outsiders: [outsider], () => match secret {
      :new_files => {
        expect add_file(lia, url, "folhas/selo.dwg").status() == 201
        held = add_file(lia, url, "terreo.dwg")
        expect held.status() == 202
        held
      }
      :changes => {
        expect upload_revision(lia, url, sheet, 1, [("floor", "../base/terreo.dwg")]).status()
          == 200
        expect lia.post("{url}/files/{sheet}/restore", restore_body(2, 1)).status() == 200
        expect lia.delete("{url}/files/{sheet}/revisions/1/content").status() == 204
        expect look_and_approve(lia, waiting).status() == 200
        expect lia.delete("{url}/members/ana").status() == 204
        lia.post("{url}/moves", move_body([("folhas", "cortes")]))
      }
    })

    // The test can't make these up by itself. They name what only one world may have had.
    body = `{"replaces":1,"content":"none","links":[]}`
    for project in [url, own] {
      _ = outsider.put("{project}/files/{sheet}", body)
      _ = outsider.post("{project}/files/{sheet}/restore", restore_body(3, 2))
      for number in 0..=4 {
        _ = outsider.delete("{project}/files/{sheet}/revisions/{number}/content")
      }

      _ = outsider.post("{project}/proposals/{proposal.text_at("id")}/reject", "")
    }
  })
}

test "an outsider can't tell what happens in a project, even from a project with the same paths" {
  set_time_limit(10m)
  keep_from(:stranger, each(Secret.all))
}

test "a removed member can't tell what happens in a project" {
  set_time_limit(10m)
  keep_from(:removed_member, each(Secret.all))
}

test "a cursor from one project shows nothing of it in another" {
  with_server(() => {
    office = open_office()
    Office { url, ana, .. } = office
    _ = upload_floor(office)
    cursor = ana.get("{url}/files?limit=1").text_at("next")
    zeca = sign_up("zeca")
    own = "/projects/{zeca.post("/projects", `{"name":"Jatobá"}`).text_at("id")}"
    expect zeca.get("{own}/files?from={cursor}").int_at("files.size") == 0
  })
}

test "a removed member can't get an earlier reply again by repeating its request" {
  with_server(() => {
    office = open_office()
    Office { url, lia, ana, .. } = office
    _ = upload_floor(office)
    (repeater, body) = (ana.with_header("idempotency-key", "k"), move_body([("base", "arq")]))
    expect repeater.post("{url}/moves", body).contains("arq")
    expect lia.delete("{url}/members/ana").status() == 204
    expect repeater.post("{url}/moves", body).text_at("error") == "already_done"
  })
}
