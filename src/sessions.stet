// The routes that start, list and remove an editor's sessions. A session converts one document.
import json { Json }
import server/http { Created, Reply, Request, Response, SignedIn }
import server/private_rows { Private }
import server/verbs { Verbs }
import ./access
import ./state { database, Session, Title }

pub fn add_routes(edit router: http.Router<Text>) {
  router.write("POST /sessions", create)
  router.read("GET /sessions", list)
  router.read("GET /sessions/:id", show)
  router.write("DELETE /sessions/:id", delete)
}

data NewSession is Json { title: Title }
data SessionView is Json { id: Text, title: Text, created_at: Moment }

fn view_of(id: Str, session: Session) -> SessionView {
  SessionView { id, title: session.title, created_at: session.created_at }
}

fn create(caller: SignedIn<Text>, request: Request, new: NewSession) -> Response {
  database.write(request, caller, (state, tx) => {
    id = tx.new_id()
    session = Session { title: new.title, created_at: tx.now }
    state.sessions.insert(access.writer_for(tx).key(id), Private(tx.user_id, session))
    Created(view_of(id, session)).respond()
  })
}

data SessionList is Json { sessions: List<SessionView> }

// The quota on sessions keeps this short enough to need no pages.
fn list(caller: SignedIn<Text>, request: Request) -> SessionList {
  database.read(request, state => {
    viewer = access.viewer_for(caller)
    ids = state.sessions.all().under(viewer.editor()).keys()
    sessions = ids.map(((_, id)) => view_of(id, access.session(state, viewer, id)))
    SessionList { sessions: sessions.sorted_by(session => session.created_at) }
  })
}

fn show(caller: SignedIn<Text>, request: Request, id: Str) -> SessionView {
  database.read(request, state => view_of(id, access.session(state, access.viewer_for(caller), id)))
}

fn delete(caller: SignedIn<Text>, request: Request, id: Str) -> Response {
  database.write(request, caller, (state, tx) => {
    viewer = access.writer_for(tx)
    _ = access.session(state, viewer, id)
    state.remove_session(viewer.editor(), id)
    http.empty(204)
  })
}
