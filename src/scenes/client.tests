// The requests that the scenes in this folder make. A `session` is a path, such as /sessions/3f.
import json { Json }
import server/scenarios { Reply, TestClient, anonymous, as_user }
import ../pool { PooledStem }
import ../rulebook { Rules }

pub fn sign_up(name: Str) -> TestClient { signed_in_by("/join", name) }

pub fn log_in(name: Str) -> TestClient { signed_in_by("/login", name) }

fn signed_in_by(path: Str, name: Str) -> TestClient {
  as_user(name).with_login(anonymous().post(path, "name={name}&password={name}+password", :form))
}

pub fn publish(linguist: TestClient, edition: Int, rules: Rules) -> Reply {
  linguist.put("/rules/{edition}", json.encode(rules))
}

// A field that's none isn't sent, so the server's own default applies.
pub data NewSession is Json {
  title: Text = "Decree",
  text: Text,
  protected_passages: List<Text>? = none,
  protects_quotations: Bool? = none,
}

pub fn post_session(editor: TestClient, new: NewSession) -> Reply {
  editor.post("/sessions", json.encode(new))
}

pub fn path_of(started: Reply) -> Text { "/sessions/{started.text_at("id")}" }

// Returns the path of a session that's expected to be accepted.
pub fn start_session(
  editor: TestClient,
  text: Str,
  passages: List<Text>? = none,
  protects_quotations: Bool? = none,
) -> Text {
  title = "Decree of {editor.name}"
  path_of(post_session(editor, NewSession {
    title,
    text,
    protected_passages: passages,
    protects_quotations,
  }))
}

pub fn text_of(editor: TestClient, session: Str) -> Text {
  editor.get("{session}/document").text_at("text")
}

// The text of a session that has nothing left to ask.
pub fn final_text(editor: TestClient, session: Str) -> Text {
  expect editor.get("{session}/question").json_at("question") == "null"
  expect editor.get("{session}/document").json_at("is_final") == "true"
  text_of(editor, session)
}

pub fn stem_path(session: Str, stem: Str) -> Text { "{session}/stems/{stem.percent_encode()}" }

fn decision(latin: Str, edition: Int) -> Text {
  json.object().put("edition", edition).put("latin", latin).finish()
}

pub fn answer(editor: TestClient, session: Str, stem: Str, latin: Str, edition: Int = 1) -> Reply {
  editor.put(stem_path(session, stem), decision(latin, edition))
}

pub fn answer_each(editor: TestClient, session: Str, answers: [(Str, Str)]) {
  for (stem, latin) in answers { expect answer(editor, session, stem, latin).status() == 204 }
}

pub fn rule_out(editor: TestClient, session: Str, stem: Str, edition: Int = 1) -> Reply {
  body = json.object().put("edition", edition).put("not_a_stem", true).finish()
  editor.put(stem_path(session, stem), body)
}

pub fn choose(editor: TestClient, session: Str, at: Int, latin: Str, edition: Int = 1) -> Reply {
  editor.put("{session}/occurrences/{at}", decision(latin, edition))
}

pub fn send(
  editor: TestClient,
  session: Str,
  stems: List<Text>? = none,
  edition: Int = 1,
) -> Reply {
  body = json.object().put("edition", edition)
  with_stems = if stems is some(listed) { body.put("stems", listed) } else { body }
  editor.put("{session}/proposal", with_stems.finish())
}

// A session's entries, as in "цирк sirk waiting".
pub fn followed(editor: TestClient, session: Str) -> List<Text> {
  reply = editor.get("{session}/proposal")
  List.filled_by(reply.int_at("entries.size"), index => {
    ["cyrillic", "latin", "status"].map(field => reply.text_at("entries.{index}.{field}")).join(" ")
  })
}

// The list's spellings, each with its editors and its occurrences, as in "цирк sirk 1 2".
pub fn listed(linguist: TestClient, query: Str = "") -> List<Text> {
  stems = json.decode<List<PooledStem>>(linguist.get("/proposals{query}").json_at("stems"))
  stems.flat_map(stem => {
    stem.spellings.map(it => "{stem.cyrillic} {it.latin} {it.editors} {it.occurrences}")
  })
}

pub data Pair is Json { cyrillic: Text, latin: Text, reason: Text? = none }

// Each pair is written as in "цирк sirk", and is declined for the reason "Write tseh."
pub fn rule(
  linguist: TestClient,
  adopt: [Str] = [],
  decline: [Str] = [],
  edition: Int = 1,
) -> Reply {
  body = json.object()
    .put("edition", edition)
    .put("adopt", adopt.map(text => pair_of(text)))
    .put("decline", decline.map(text => Pair { ..pair_of(text), reason: "Write tseh." }))
    .finish()

  linguist.post("/rulings", body)
}

fn pair_of(text: Str) -> Pair {
  (cyrillic, latin) = text.cut(' ')
  Pair { cyrillic, latin: latin else panic("a pair has no spelling") }
}

pub fn refusal_of(reply: Reply) -> Text { "{reply.status()} {reply.text_at("error")}" }

// One field of each item in a reply's list, as JSON.
pub fn values_at(reply: Reply, list: Str, field: Str) -> List<Text> {
  List.filled_by(reply.int_at("{list}.size"), index => reply.json_at("{list}.{index}.{field}"))
}
