// The routes that start, list and remove an editor's sessions. A session converts one document.
import json { Json }
import server/http { Created, Reply, Request, Response, SignedIn }
import server/private_rows { Private }
import server/verbs { Verbs }
import ./access
import ./state { database, Session, Title }

pub fn add_routes(edit router: http.Router<Text>) { router.write("POST /sessions", create) }

data NewSession is Json { title: Title }
data SessionView is Json { id: Text, title: Text, created_at: Moment }

fn view_of(id: Str, session: Session) -> SessionView {
  SessionView { id, title: session.title, created_at: session.created_at }
}

fn create(caller: SignedIn<Text>, request: Request, new: NewSession) -> Response {
  database.write(request, caller, (state, tx) => {
    id = tx.new_id()
    session = Session { title: new.title, created_at: tx.now }
    state.sessions.insert(access.writer_for(tx).key(id), Private(tx.user_id, session))
    Created(view_of(id, session)).respond()
  })
}
