// The routes by which an editor makes and withdraws decisions.
import error
import json { Json }
import server/http { Request, Response, SignedIn }
import server/verbs { Verbs }
import ./access
import ./conversion { Conversion }
import ./decisions { Answer, Decision }
import ./rulebook { Spelling }
import ./sessions
import ./state { database }

pub fn add_routes(edit router: http.Router<Text>) {
  router.write("PUT /sessions/:id/stems/:stem", answer)
  router.write("DELETE /sessions/:id/stems/:stem", withdraw_answer)
  router.write("PUT /sessions/:id/occurrences/:at", choose)
  router.write("DELETE /sessions/:id/occurrences/:at", withdraw_choice)
}

data NewAnswer is Json { edition: Int, latin: Spelling? = none, not_a_stem: Bool = false }

fn answer(
  caller: SignedIn<Text>,
  request: Request,
  id: Str,
  stem: Str,
  new: NewAnswer,
) -> Response {
  error.check((new.latin is none) == new.not_a_stem, "send either latin or not_a_stem")

  checked = database.read(request, state => {
    viewer = access.viewer_for(caller)
    sessions.check_current(state, viewer, id, new.edition)
    check_answer(sessions.load(state, viewer, id), stem, new)
  })

  database.write(request, caller, (state, tx) => {
    viewer = access.writer_for(tx)
    sessions.check_current(state, viewer, id, new.edition)
    access.save_answer(edit state, viewer, id, stem, checked)
    http.empty(204)
  })
}

fn check_answer(conversion: Conversion, stem: Str, new: NewAnswer) -> Answer {
  // A spelling for any stem of the document is accepted, and is saved as it was sent.
  claim if conversion.has_stem(stem) and new.latin is some(latin) {
    succeeds and result == :spelled(Decision.for_stem(conversion.book, stem, latin))
  }

  if not conversion.has_stem(stem) { fail error.not_found() }
  if new.latin is some(latin) {
    return :spelled(Decision.for_stem(conversion.book, stem, latin))
  }

  // So every word keeps a stem that can be asked about.
  if conversion.has_word(stem) {
    fail error.conflict("the document has that as a whole word", code: "whole_word")
  }

  :not_a_stem
}

fn withdraw_answer(caller: SignedIn<Text>, request: Request, id: Str, stem: Str) -> Response {
  database.write(request, caller, (state, tx) => {
    access.withdraw_answer(edit state, access.writer_for(tx), id, stem)
    http.empty(204)
  })
}

data NewChoice is Json { edition: Int, latin: Text }

fn choose(caller: SignedIn<Text>, request: Request, id: Str, at: Int, new: NewChoice) -> Response {
  checked = database.read(request, state => {
    viewer = access.viewer_for(caller)
    sessions.check_current(state, viewer, id, new.edition)
    check_choice(sessions.load(state, viewer, id), at, new.latin)
  })

  database.write(request, caller, (state, tx) => {
    viewer = access.writer_for(tx)
    sessions.check_current(state, viewer, id, new.edition)
    access.save_choice(edit state, viewer, id, at, checked)
    http.empty(204)
  })
}

// Choosing the word as it's written keeps it so, as a foreign word or a numeral may need.
fn check_choice(conversion: Conversion, at: Int, latin: Str) -> Decision {
  // It's saved with what the rules say of its own word, which is what reopening goes by.
  claim if succeeds {
    result.latin == latin and any word in conversion.document.words {
      word.start == at
        and result == Decision.for_word(conversion.book, conversion.document.written(word), latin)
    }
  }

  claim if conversion.document.words.any(word => word.start == at) and rulebook.is_spelling(latin) {
    succeeds
  }

  written = conversion.document.written(error.found(conversion.occurrence_at(at)).word)
  if latin != written and not rulebook.is_spelling(latin) {
    refusal = error.bad_request("must be 1 to 400 Latin letters, or the word as it's written")
    fail error.with_field(refusal, "latin")
  }

  Decision.for_word(conversion.book, written, latin)
}

fn withdraw_choice(caller: SignedIn<Text>, request: Request, id: Str, at: Int) -> Response {
  database.write(request, caller, (state, tx) => {
    access.withdraw_choice(edit state, access.writer_for(tx), id, at)
    http.empty(204)
  })
}
