// The routes by which an editor sends a session's glossary to the linguists, and follows it.
import error
import json { Json }
import server/http { Request, Response, SignedIn }
import server/verbs { Verbs }
import ./access
import ./conversion { Conversion }
import ./editions
import ./proposals { Sent, Status }
import ./sessions
import ./state { database }

pub fn add_routes(edit router: http.Router<Text>) {
  // This leaves room for the stems of the largest document, with each letter as a \u escape.
  router.with(http.Options { max_body: 8 << 20, cpu: 5s }, group => {
    group.write("PUT /sessions/:id/proposal", send)
  })

  router.read("GET /sessions/:id/proposal", show)
}

// Some clients write an empty list as null, which mustn't be taken to mean every stem.
data NewProposal { edition: Int, stems: List<Text>? = none }
NewProposal is Json { null_is_none = false }

fn send(caller: SignedIn<Text>, request: Request, id: Str, new: NewProposal) -> Response {
  entries = database.read(request, state => {
    viewer = access.viewer_for(caller)
    sessions.check_current(state, viewer, id, new.edition)
    select(sessions.load(state, viewer, id), new.stems)
  })

  database.write(request, caller, (state, tx) => {
    viewer = access.writer_for(tx)
    sessions.check_current(state, viewer, id, new.edition)
    access.save_proposal(edit state, viewer, id, entries)
    http.empty(204)
  })
}

fn select(conversion: Conversion, stems: List<Text>?) -> Map<Text, Sent> {
  proposals.select(conversion, stems) catch missing {
    refusal = error.bad_request("isn't in the session's glossary", code: "not_in_glossary")
    fail error.with_field(refusal, "stems[{missing.index}]")
  }
}

data EntryView is Json { cyrillic: Text, latin: Text, status: Text, reason: Text? }

fn entry_view(cyrillic: Str, latin: Str, status: Status) -> EntryView {
  reason: Text? = if status is :declined(given) { given } else { none }
  EntryView { cyrillic, latin, status: status.name, reason }
}

data ProposalView is Json { edition: Int, entries: List<EntryView> }

fn show(caller: SignedIn<Text>, request: Request, id: Str) -> ProposalView {
  database.read(request, state => {
    viewer = access.viewer_for(caller)
    _ = access.session(state, viewer, id)
    book = editions.latest_rulebook(state)
    in_order = access.proposal(state, viewer, id).sorted_by(((_, sent)) => sent.rank)
    entries = in_order.map(((stem, sent)) => {
      entry_view(stem, sent.latin, sent.status(book, stem, state.reasons(stem)))
    })

    ProposalView { edition: state.latest_edition(), entries }
  })
}
