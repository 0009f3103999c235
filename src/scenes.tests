// Helpers for the tests that run the real server on a simulated network, disk and clock.
import json
import server/scenarios { Reply, TestClient, anonymous, as_user }
import ./main

pub fn with_server(scene: fn()) { scenarios.run(main.main, scene) }

pub fn sign_up(name: Str) -> TestClient {
  as_user(name).with_login(anonymous().post("/join", "name={name}&password={name}+password", :form))
}

// A project whose lead is Lia, with Ana and Beto as authors. `url` is the project's own.
pub data Office { url: Text, lia: TestClient, ana: TestClient, beto: TestClient }

pub fn open_office() -> Office { new_project(sign_up("lia"), sign_up("ana"), sign_up("beto")) }

pub fn new_project(lia: TestClient, ana: TestClient, beto: TestClient) -> Office {
  url = "/projects/{lia.post("/projects", `{"name":"Ipê"}`).text_at("id")}"
  for name in ["ana", "beto"] {
    expect lia.put("{url}/members/{name}", `{"role":"author"}`).status() == 200
  }

  Office { url, lia, ana, beto }
}

// Sends a file's bytes, and returns their id.
pub fn send_content(client: TestClient, url: Str, bytes: [u8]) -> Text {
  client.call_with_bytes("POST", "{url}/contents", bytes).text_at("id")
}

data SentLink is json.Json { name: Text, path: Text }

// Each link is a name and a path.
fn sent_links(links: [(Text, Text)]) -> List<SentLink> {
  links.map(((name, path)) => SentLink { name, path })
}

pub fn upload_body(path: Str, content: Str, links: List<(Text, Text)> = []) -> Text {
  json.object().put("path", path).put("content", content).put("links", sent_links(links)).finish()
}

// Sends a new file's bytes, which are its path by default, and returns the body that finishes its
// upload.
pub fn begin_upload(
  client: TestClient,
  url: Str,
  path: Str,
  links: List<(Text, Text)> = [],
  bytes: [u8]? = none,
) -> Text {
  upload_body(path, send_content(client, url, bytes else path.bytes), links)
}

// The same for the revision after `replaces`, whose bytes are the client's name by default.
pub fn begin_revision(
  client: TestClient,
  url: Str,
  replaces: Int,
  links: List<(Text, Text)>,
  relinked: List<Text>? = none,
  bytes: [u8]? = none,
) -> Text {
  body = json.object()
    .put("replaces", replaces)
    .put("content", send_content(client, url, bytes else client.name.bytes))
    .put("links", sent_links(links))
  if relinked is some(names) { body.put("relinked", names).finish() } else { body.finish() }
}

pub fn upload(
  client: TestClient,
  url: Str,
  path: Str,
  links: List<(Text, Text)> = [],
  bytes: [u8]? = none,
) -> Reply {
  client.post("{url}/files", begin_upload(client, url, path, links, bytes))
}

pub fn upload_revision(
  client: TestClient,
  url: Str,
  id: Str,
  replaces: Int,
  links: List<(Text, Text)>,
  relinked: List<Text>? = none,
  bytes: [u8]? = none,
) -> Reply {
  client.put("{url}/files/{id}", begin_revision(client, url, replaces, links, relinked, bytes))
}

pub fn restore_body(replaces: Int, revision: Int, relinked: List<Text>? = none) -> Text {
  body = json.object().put("replaces", replaces).put("revision", revision)
  if relinked is some(names) { body.put("relinked", names).finish() } else { body.finish() }
}

// Beto uploads base/terreo.dwg, and Ana uploads folhas/01.dwg, whose link "floor" leads to it.
// Returns their ids, in that order.
pub fn upload_floor(office: Office) -> (Text, Text) {
  base = upload(office.beto, office.url, "base/terreo.dwg")
  sheet = upload(office.ana, office.url, "folhas/01.dwg", [("floor", "../base/terreo.dwg")])
  (base.text_at("id"), sheet.text_at("id"))
}

// Ana's folhas/01.dwg finds lib/selo.dwg through a search folder. Returns the sheet's address.
pub fn upload_title_block(office: Office) -> Text {
  make_move(office, [], ["first", "lib"])
  _ = upload(office.beto, office.url, "lib/selo.dwg")
  sheet = upload(office.ana, office.url, "folhas/01.dwg", [("selo", "selo.dwg")])
  "{office.url}/files/{sheet.text_at("id")}"
}

data SentStep is json.Json { from: Text, to: Text }

pub fn move_body(steps: List<(Text, Text)>, search_folders: List<Text>? = none) -> Text {
  body = json.object().put("steps", steps.map(((from, to)) => SentStep { from, to }))
  if search_folders is some(folders) {
    body.put("search_folders", folders).finish()
  } else {
    body.finish()
  }
}

// Proposes a move, and returns the proposal's address.
pub fn propose(
  client: TestClient,
  url: Str,
  steps: List<(Text, Text)>,
  search_folders: List<Text>? = none,
) -> Text {
  "{url}/proposals/{client.post("{url}/moves", move_body(steps, search_folders)).text_at("id")}"
}

// The body that approves a proposal, as its preview is now.
pub fn approval(client: TestClient, proposal: Str) -> Text {
  json.object().put("digest", client.get("{proposal}/preview").text_at("digest")).finish()
}

pub fn look_and_approve(lead: TestClient, proposal: Str) -> Reply {
  lead.post("{proposal}/approve", approval(lead, proposal))
}

// Beto proposes a move, and Lia approves it.
pub fn make_move(office: Office, steps: List<(Text, Text)>, search_folders: List<Text>? = none) {
  expect look_and_approve(office.lia, propose(office.beto, office.url, steps, search_folders))
      .status()
    == 200
}
