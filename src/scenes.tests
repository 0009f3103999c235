// Helpers for the tests that run the real server on a simulated network, disk and clock.
import json
import server/scenarios { Reply, TestClient, anonymous, as_user }
import ./main

pub fn with_server(scene: fn()) { scenarios.run(main.main, scene) }

pub fn sign_up(name: Str) -> TestClient {
  as_user(name).with_login(anonymous().post("/join", "name={name}&password={name}+password", :form))
}

// A project whose lead is Lia, with Ana and Beto as authors. `url` is the project's own.
pub data Office { url: Text, lia: TestClient, ana: TestClient, beto: TestClient }

pub fn open_office() -> Office {
  (lia, ana, beto) = (sign_up("lia"), sign_up("ana"), sign_up("beto"))
  url = "/projects/{lia.post("/projects", `{"name":"Ipê"}`).text_at("id")}"
  for name in ["ana", "beto"] {
    expect lia.put("{url}/members/{name}", `{"role":"author"}`).status() == 200
  }

  Office { url, lia, ana, beto }
}

// Sends a file's bytes, and returns their id.
pub fn send_content(client: TestClient, url: Str, bytes: [u8]) -> Text {
  client.call_with_bytes("POST", "{url}/contents", bytes).text_at("id")
}

data SentLink is json.Json { name: Text, path: Text }

fn sent_links(links: [(Text, Text)]) -> List<SentLink> {
  links.map(((name, path)) => SentLink { name, path })
}

// Uploads a new file, whose bytes are its path. Each link is a name and a path.
pub fn upload(client: TestClient, url: Str, path: Str, links: List<(Text, Text)> = []) -> Reply {
  body = json.object()
    .put("path", path)
    .put("content", send_content(client, url, path))
    .put("links", sent_links(links))
  client.post("{url}/files", body.finish())
}
