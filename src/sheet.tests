// Helpers for the scenes about one drawing's revisions.
import server/attachments
import server/scenarios { Reply }
import ./rows { new_file, new_state }
import ./scenes { Office, begin_revision, make_move, open_office, restore_body, upload }
import ./state { File, NamedLink, State }

// The sheet's link before and after base moves to arq/base.
pub const old_link: List<(Text, Text)> = [("floor", "../base/terreo.dwg")]
pub const new_link: List<(Text, Text)> = [("floor", "../arq/base/terreo.dwg")]

// Beto's folhas/01.dwg, whose address is `url`. `floor` is the id of Ana's base/terreo.dwg.
pub data Sheet { office: Office, url: Text, floor: Text }

// It holds "first", and has the old link.
pub fn first_sheet() -> Sheet {
  office = open_office()
  floor = upload(office.ana, office.url, "base/terreo.dwg").text_at("id")
  id = upload(office.beto, office.url, "folhas/01.dwg", old_link, bytes: "first").text_at("id")
  Sheet { url: "{office.url}/files/{id}", office, floor }
}

// The floor has moved, and revision 2, which holds "second", has closed the repair.
pub fn mended_sheet() -> Sheet {
  sheet = first_sheet()
  make_move(sheet.office, [("base", "arq/base")])
  expect sheet.revise(1, "second", new_link).json_at("open_repairs") == "[]"
  sheet
}

// Beto uploads the revision after `replaces`.
pub fn Sheet.revise(
  self,
  replaces: Int,
  bytes: Str,
  links: List<(Text, Text)>,
  relinked: List<Text> = [],
) -> Reply {
  @office.beto.put(
    @url,
    begin_revision(@office.beto, @office.url, replaces, links, relinked, bytes),
  )
}

// Ana restores a revision.
pub fn Sheet.restore(self, replaces: Int, revision: Int, relinked: List<Text>? = none) -> Reply {
  @office.ana.post("{@url}/restore", restore_body(replaces, revision, relinked))
}

// Lia discards a revision's bytes.
pub fn Sheet.discard(self, revision: Int) -> Reply {
  @office.lia.delete("{@url}/revisions/{revision}/content")
}

// Ana reads a route under the sheet.
pub fn Sheet.get(self, route: Str) -> Reply { @office.ana.get("{@url}/{route}") }

pub fn Sheet.repairs(self) -> Reply { @office.ana.get("{@office.url}/repairs") }

// The mended sheet, as the program left it before it kept revisions.
pub fn state_without_history() -> State {
  var state = new_state()
  state.save_file("p", "floor", new_file("arq/base/terreo.dwg"), [])
  sheet = File { ..new_file("folhas/01.dwg", 2), bytes: attachments.fake_file("second") }
  state.save_file("p", "sheet", sheet, [NamedLink { name: "floor", path: new_link[0].1 }])
  state
}
