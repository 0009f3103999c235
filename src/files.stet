// The routes that list and download files.
import error
import json { Json }
import server/attachments
import server/http { Request, SignedIn }
import server/verbs { Verbs }
import ./access { Member }
import ./catalog { FollowedLink }
import ./layout { FileId, Layout, Via }
import ./paging { PageSize }
import ./paths { FolderPath, Path }
import ./sites
import ./state { database, File, LinkKey, State }

pub fn add_routes(edit router: http.Router<Text>) {
  router.read("GET /projects/:project/files", list)
  router.read("GET /projects/:project/files/:id", show)
  router.stream("GET /projects/:project/files/:id/content", download)
}

// How one reply mentions another file.
pub data FileName is Json { id: FileId, path: Text }

pub fn FileName.stored(state: State, project: Str, id: Str) -> FileName {
  FileName { id, path: state.file(project, id).path }
}

pub fn FileName.in_layout(layout: Layout, id: Str) -> FileName {
  FileName { id, path: layout.path(id).text() }
}

pub data LinkView { name: Text, path: Text, reaches: FileName?, via: Via? }
LinkView is Json { writes_null = true }

pub data FileView is Json {
  id: FileId,
  path: Text,
  revision: Int,
  author: Text,
  uploaded: Moment,
  size: Int,
  sha256: Text,

  // A list of files leaves these out.
  links: List<LinkView>? = none,
  open_repairs: List<Text>? = none,  // the names of their links
}

fn summary(id: Str, file: File) -> FileView {
  FileView {
    id,
    path: file.path,
    revision: file.revision,
    author: file.author.name,
    uploaded: file.uploaded,
    size: file.bytes.blob.size,
    sha256: file.bytes.sha256,
  }
}

pub fn view(state: State, member: Member, id: Str) -> FileView {
  file = error.found(state.files.get(member.key(id)))
  links = link_views(state, member.project, id)
  open_repairs = state.repairs.all().under(member.key(id)).keys().map(key => key.2)
  FileView { ..summary(id, file), links, open_repairs }
}

fn link_views(state: State, project: Str, drawing: Str) -> List<LinkView> {
  // Each is shown to reach the file that it opens in the whole project, or else nothing.
  claim every link in result {
    state.links.row((project, drawing, link.name)) is some(stored) and every id: Text {
      (link.reaches?.id == id) == sites.of(state, project).opens(drawing, stored.path, id)
    }
  }

  // None is left out.
  claim every key: LinkKey {
    if key.0 == project and key.1 == drawing and state.links.row(key) is not none {
      any link in result { link.name == key.2 }
    }
  }

  catalog.follow_links(state, project, drawing).map(followed => {
    FollowedLink { link, found } = followed
    reaches = found.map(it => FileName.stored(state, project, it.file))
    LinkView { name: link.name, path: link.path, reaches, via: found?.via }
  })
}

// `path` picks one file, or all that's in a folder.
data Wanted is http.Query { path: FolderPath = ".", from: Text = "", limit: PageSize = 100 }
data FilesPage is Json { files: List<FileView>, next: Text? }

fn list(caller: SignedIn<Text>, request: Request, project: Str, wanted: Wanted) -> FilesPage {
  access.read(caller, request, project, (state, member) => {
    prefix = (member.project, paths.sort_key(Path.read(wanted.path).keys))
    rows = state.files.all_by(it => it.path).with_prefix(prefix)
    page = rows.page(wanted.from, wanted.limit, ((_, id), file) => summary(id, file))
    FilesPage { files: page.items, next: page.next }
  })
}

fn show(caller: SignedIn<Text>, request: Request, project: Str, id: Str) -> FileView {
  access.read(caller, request, project, (state, member) => view(state, member, id))
}

fn download(
  caller: SignedIn<Text>,
  edit out: http.Stream,
  request: Request,
  project: Str,
  id: Str,
) {
  file = access.read(caller, request, project, (state, member) => {
    error.found(state.files.get(member.key(id)))
  })

  send(request, file.path, file.bytes, edit out)
}

pub fn send(request: Request, path: Str, bytes: attachments.File, edit out: http.Stream) {
  name = path.split('/').last() else panic("a split has at least one part")
  attachments.send(
    request,
    database.upload_folder(),
    bytes,
    "application/octet-stream",
    name,
    edit out,
  )
}
