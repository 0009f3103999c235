import server/scenarios
import ./scenes { Office, move_body, open_office, propose, upload, upload_floor, with_server }

with scenarios

test "a move waits, even a lead's, and its preview keeps up with the project" {
  with_server(() => {
    office = open_office()
    Office { url, lia, beto, .. } = office
    (base, _) = upload_floor(office)
    proposal = propose(lia, url, [("base", "arq")])
    expect beto.get("{url}/proposals").text_at("proposals.0.move.steps.0.to") == "arq"
    expect beto.get("{url}/files/{base}").text_at("path") == "base/terreo.dwg"
    expect lia.get("{proposal}/preview").int_at("links.size") == 1

    _ = upload(beto, url, "corte.dwg", [("floor", "base/terreo.dwg")])
    expect lia.get("{proposal}/preview").int_at("links.size") == 2
    _ = upload(beto, url, "arq/terreo.dwg")
    expect lia.get("{proposal}/preview").text_at("error") == "path_taken"
  })
}

test "a move that's empty or can't be made isn't kept" {
  with_server(() => {
    Office { url, ana, .. } = open_office()
    expect ana.post("{url}/moves", "\{}").status() == 400
    expect ana.post("{url}/moves", move_body([("a", "b")])).text_at("error") == "nothing_to_move"
    expect ana.get("{url}/proposals").int_at("proposals.size") == 0
  })
}

test "a lead or its proposer can reject a move, once" {
  with_server(() => {
    office = open_office()
    Office { url, lia, ana, beto } = office
    _ = upload_floor(office)
    for decider in [lia, ana] {
      proposal = propose(ana, url, [("base", "arq")])
      expect beto.post("{proposal}/reject", "").status() == 403
      expect decider.post("{proposal}/reject", "").text_at("status") == "rejected"
      expect decider.post("{proposal}/reject", "").text_at("error") == "already_decided"
      expect beto.get(proposal).text_at("decided_by") == decider.name
    }

    expect ana.get("{url}/proposals").int_at("proposals.size") == 0
    expect ana.get("{url}/proposals?status=rejected").int_at("proposals.size") == 2
  })
}
