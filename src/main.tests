// These tests run the real server on a simulated network, disk and clock.
import json
import tasks
import server/access_test { Customer }
import server/request_search
import server/scenarios { Reply, TestClient, anonymous, power_loss, start }
import server/two_worlds
import ./letters { LetterRule }
import ./ministry { Desk, Ministry, Spelled, Stem, Typed }
import ./model { Edition, Made, Model, Term, Tokens }
import ./rulebook { CapitalRule, Exception, Rules, SuffixRule, SuffixTable }
import ./samples { sample_rules }
import ./scenes/client {
  NewSession, answer, answer_each, choose, followed, listed, log_in, path_of, post_session, publish,
  rule, rule_out, send, sign_up, start_session, stem_path,
}

// Starts the server, with the sample rules published as its first edition.
pub fn with_server(scene: fn()) {
  with_no_rules(() => {
    expect publish(log_in("chief"), 1, sample_rules()).status() == 201
    scene()
  })
}

// `two_worlds` keeps every reply, and the sample rules would make that too much.
pub fn with_few_rules(scene: fn()) {
  with_no_rules(() => {
    expect publish(log_in("chief"), 1, few_rules("k")).status() == 201
    scene()
  })
}

// Rules that have one of everything, and spell к as given.
pub fn few_rules(k: Str) -> Rules {
  suffixes = [SuffixRule { cyrillic: "ға", after: "о", latin: "ga" }]
  Rules {
    name: "few",
    letters: [LetterRule { cyrillic: "к", latin: [k] }],
    capitals: [CapitalRule { small: "i", capital: "İ" }],
    suffix_tables: [SuffixTable { name: "case", suffixes }],
    exceptions: [Exception { cyrillic: "цех", latin: "seh" }],
  }
}

pub fn with_no_rules(scene: fn()) {
  scenarios.run(main, settings: ["ADMIN_NAME=chief", "ADMIN_PASSWORD=chief password"], scene)
}

// The tests below find each route by themselves, and copy the requests that this sends.
fn set_up_customer(name: Str) -> Customer {
  (editor, spare, chief) = (sign_up(name), log_in(name), log_in("chief"))
  expect chief.put("/linguists/{name}", "").status() == 204
  expect chief.delete("/linguists/{name}").status() == 204

  path = start_session(editor, "Цирк пен цирктер, {name} цех фотоға.", ["пен"])
  edition = editor.get(path).int_at("edition")
  spelled =
    json.object().put("edition", edition).put("latin", name).put("not_a_stem", false).finish()
  expect editor.put(stem_path(path, "цех"), spelled).status() == 204
  expect choose(editor, path, 0, name, edition).status() == 204
  expect rule_out(editor, path, "фото", edition).status() == 204
  expect send(editor, path, ["цех"], edition).status() == 204
  expect rule(chief, decline: ["цех {name}"], edition: edition).status() == 200
  Customer {
    people: [editor],
    leavers: [(spare, spare.new_request("POST", "/logout", ""))],
    staff: [chief],
    staff_only: ["PUT /rules/:edition", "/linguists/*", "GET /proposals", "POST /rulings"],
  }
}

test "each route keeps editors apart" with scenarios {
  set_time_limit(5m)
  access_test.run(with_server, set_up_customer, [
    :shared("GET /rules"),
    :shared("GET /rules/:edition"),
  ])
}

// The access test can't use this, since it would take the edition's number for a leak.
fn set_up_with_new_rules(name: Str) -> Customer {
  customer = set_up_customer(name)
  (editor, chief) = (customer.people[0], customer.staff[0])
  path = "/sessions/{editor.get("/sessions").text_at("sessions.0.id")}"
  edition = editor.get(path).int_at("edition") + 1
  expect publish(chief, edition, few_rules("c".repeat(edition))).status() == 201
  expect editor.get("{path}/decisions").json_at("choices.0.is_reopened") == "true"
  expect answer(editor, path, "цех", "{name}s", edition).status() == 204
  expect choose(editor, path, 9, name, edition).status() == 204
  expect send(editor, path, edition: edition).status() == 204
  customer
}

test "no sequence of requests breaks a rule" (seed: request_search.Seed) with scenarios {
  set_time_limit(5m)
  request_search.run(with_server, seed, set_up_with_new_rules)
}

// Ann's secret is a whole session, with an answer and a choice.
fn work_in_secret(ann: TestClient) -> Reply {
  created = post_session(ann, NewSession { title: "Secret", text: "цирк цех" })
  path = path_of(created)
  expect answer(ann, path, "цирк", "secret").status() == 204
  expect choose(ann, path, 5, "hidden").status() == 204
  created
}

test "nobody else can tell that an editor has a session, not even the admin" with scenarios {
  set_time_limit(5m)
  two_worlds.run(with_few_rules, worlds => {
    (ann, bo, chief) = (sign_up("ann"), sign_up("bo"), log_in("chief"))
    own = start_session(bo, "цирк цех")
    secret = worlds.secretly(owner: ann, outsiders: [bo, chief, anonymous()], () => {
      work_in_secret(ann)
    })

    // A write's edition, stem and position have to agree, so the test can't make these up.
    for path in [path_of(secret), own, start_session(bo, "цирк цех")] {
      _ = bo.get("{path}/question")
      for edition in [2, 1] {
        _ = answer(bo, path, "цирк", "sirk", edition)
        _ = choose(bo, path, 5, "sehqa", edition)
      }

      _ = send(bo, path)
      _ = rule(bo, ["цирк secret"])
      _ = bo.delete(stem_path(path, "цирк"))
      _ = bo.delete("{path}/occurrences/5")
    }

    _ = rule(chief, ["цирк secret"])
    _ = publish(chief, 2, few_rules("c"))
  })
}

// The entry for цирк is the same whatever `secret` is, and nothing else in the session is.
fn send_one_entry(ann: TestClient, secret: Str, word: Str) -> Reply {
  created = post_session(ann, NewSession { title: secret, text: "{word} цирк, {secret} фото" })
  path = path_of(created)
  answer_each(ann, path, [("цирк", "sirk"), (word, secret), ("фото", secret)])
  expect send(ann, path).status() == 204 and choose(ann, path, 0, secret).status() == 204
  expect send(ann, path, ["цирк"]).status() == 204
  created
}

test "a linguist learns nothing of a session but the entries that stay sent" with scenarios {
  set_time_limit(5m)
  two_worlds.run(with_few_rules, worlds => {
    (ann, chief) = (sign_up("ann"), log_in("chief"))
    _ = worlds.secretly_either(
      owner: ann,
      outsiders: [chief],
      () => send_one_entry(ann, "secret", "вагон"),
      () => send_one_entry(ann, "hidden", "ат"),
    )

    expect listed(chief) == ["цирк sirk 1 1"]
    for pair in ["фото secret", "вагон secret"] { _ = rule(chief, [pair]) }
  })
}

test "the ids of sessions that start together don't count each other" with scenarios {
  with_few_rules(() => {
    editors = ["ann", "bo", "cy"].map(name => sign_up(name))
    paths = tasks.map_index(3, i => start_session(editors[i], "цирк"))
    expect Set.of(paths.map<Text>(path => path.trim_prefix("/sessions/")[..8])).size == 3
  })
}

// A stem that's likely to be in the document: one of its words, or the root of one.
data Pick { token: u8, is_root: Bool, has_capital: Bool }

fn Pick.stem(self, tokens: Tokens) -> Text {
  term = tokens[Int(@token) % tokens.size].term
  Term { ..term, tail: if @is_root { :bare } else { term.tail }, has_capital: @has_capital }.text()
}

type Action =
  | answer(Pick)
  | rule_out(Pick)
  | withdraw_answer(Pick)
  | choose(u8)
  | withdraw_choice(u8)
  | publish(Edition)
  | lose_power

type Actions = List<Action> where 6 <= it.size <= 16

// An editor's session on the server, and what the model says that it holds.
data Modeled { editor: TestClient, path: Text, edition: Int = 1, model: Model }

test "the server agrees with the model" (tokens: Tokens, first: Edition, actions: Actions)
    with scenarios {
  set_time_limit(5m)
  with_no_rules(() => {
    (editor, chief) = (sign_up("ann"), log_in("chief"))
    expect publish(chief, 1, model.rules_of(first)).status() == 201

    start_model = Model { tokens, edition: first }
    path = start_session(editor, start_model.text(tokens.size))
    var session = Modeled { editor, path, model: start_model }
    for number, action in actions {
      // Every other spelling has a letter that some editions drop.
      session.act(action, chief, latin: "q".repeat(number + 1) + "t".repeat(number % 2))
      session.expect_results()
      session.expect_question()
      session.expect_decisions()
    }
  })
}

fn Modeled.start_of(self, token: Int) -> Int { @model.text(token).char_count() }

fn Modeled.act(edit self, action: Action, linguist: TestClient, latin: Str) {
  (tokens, made) = (@model.tokens, Made { latin, edition: @model.edition })
  match action {
    :answer(pick) => {
      stem = pick.stem(tokens)
      status = answer(@editor, @path, stem, latin, @edition).status()
      expect status == if @model.has_stem(stem) { 204 } else { 404 }
      if status != 204 { return }

      @model.answers[stem] = made
      _ = @model.not_stems.swap_remove(stem)
    }
    :rule_out(pick) => {
      stem = pick.stem(tokens)
      status = rule_out(@editor, @path, stem, @edition).status()
      expect status
        == if not @model.has_stem(stem) { 404 } else if @model.has_word(stem) { 409 } else { 204 }
      if status != 204 { return }

      @model.not_stems.add(stem)
      _ = @model.answers.swap_remove(stem)
    }
    :withdraw_answer(pick) => {
      stem = pick.stem(tokens)
      was_made = @model.answers.has(stem) or @model.not_stems.has(stem)
      expect @editor.delete(stem_path(@path, stem)).status() == if was_made { 204 } else { 404 }
      _ = @model.answers.swap_remove(stem)
      _ = @model.not_stems.swap_remove(stem)
    }
    :choose(index) => {
      token = Int(index) % tokens.size
      status = choose(@editor, @path, @start_of(token), latin, @edition).status()
      expect status == if tokens[token].is_quoted { 404 } else { 204 }
      if status == 204 { @model.choices[token] = made }
    }
    :withdraw_choice(index) => {
      token = Int(index) % tokens.size
      status = @editor.delete("{@path}/occurrences/{@start_of(token)}").status()
      expect status == if @model.choices.has(token) { 204 } else { 404 }
      _ = @model.choices.swap_remove(token)
    }
    :publish(edition) => {
      @edition += 1
      expect publish(linguist, @edition, model.rules_of(edition)).status() == 201
      @model.edition = edition
    }
    :lose_power => {
      power_loss()
      start([])
    }
  }
}

fn Modeled.expect_results(self) {
  (document, open) = (@editor.get("{@path}/document"), @model.open())
  expect document.text_at("text") == @model.converted()
  expect document.int_at("open") == open and document.int_at("edition") == @edition
  expect document.json_at("is_final") == "{open == 0}"
  expect @editor.get("{@path}/glossary").json_at("is_final") == "{open == 0}"
}

fn Modeled.expect_question(self) {
  (asked, most) = (@editor.get("{@path}/question"), @model.most_settled())
  if most > 0 {
    stem = asked.text_at("question.stem")
    expect asked.int_at("question.settles") == most and @model.settled_by(stem) == most
    expect not @model.is_ruled_out(stem)
  } else if @model.open() > 0 {
    expect asked.int_at("question.settles") == 1
    expect @model.choices.any((token, made) => {
      @start_of(token) == asked.int_at("question.at")
        and @model.is_reopened(made, @model.tokens[token].term.text())
    })
  } else {
    expect asked.json_at("question") == "null"
  }
}

fn Modeled.expect_decisions(self) {
  listed = @editor.get("{@path}/decisions")
  expect listed.json_at("not_stems") == json.encode(@model.not_stems.keys().sorted())
  expect listed.int_at("answers.size") == @model.answers.size
  for index in 0..@model.answers.size {
    stem = listed.text_at("answers.{index}.stem")
    is_reopened = @model.is_reopened(@model.answers[stem], stem)
    expect listed.json_at("answers.{index}.is_reopened") == "{is_reopened}"
  }

  expect listed.int_at("choices.size") == @model.choices.size
  for index, token in @model.choices.keys().sorted() {
    is_reopened = @model.is_reopened(@model.choices[token], @model.tokens[token].term.text())
    expect listed.json_at("choices.{index}.is_reopened") == "{is_reopened}"
  }
}

// A pair of a ruling. It's the answer at that desk, which is likely to be waiting, or else any.
data Ruled { spelled: Spelled, desk: Desk?, is_adopted: Bool }
type RuledPairs = List<Ruled> where it.size <= 3

type Event =
  | answer(Desk, Spelled)
  | withdraw(Desk, Stem)
  | send(Desk, List<Stem>?)
  | rule(RuledPairs)
  | publish(respells_ts: Bool, exception: Spelled?)
  | start_again(Desk)
  | lose_power

type Events = List<Event> where 6 <= it.size <= 16

// The sessions on the server, by desk, and what the model says of them.
data Office { chief: TestClient, editors: List<TestClient>, paths: List<Text>, model: Ministry }

test "proposals and rulings agree with their model" (first: [[Typed; 3]; 3], events: Events)
    with scenarios {
  set_time_limit(5m)
  with_server(() => {
    (ann, bo) = (sign_up("ann"), sign_up("bo"))
    editors = Desk.all.map(desk => if desk.editor == "ann" { ann } else { bo })
    paths = Desk.all.map(desk => start_session(editors[Int(desk)], desk.text()))
    var office = Office { chief: log_in("chief"), editors, paths, model: Ministry {} }
    for desk in Desk.all {
      for stem in Stem.all {
        office.act(:answer(desk, Spelled { stem, typed: first[Int(desk)][Int(stem)] }))
      }

      office.act(:send(desk, none))
    }

    for event in events {
      office.act(event)
      office.expect_same()
    }
  })
}

fn Office.at(self, desk: Desk) -> (TestClient, Text) { (@editors[Int(desk)], @paths[Int(desk)]) }

fn Office.act(edit self, event: Event) {
  edition = @model.edition
  match event {
    :answer(desk, spelled) => {
      (editor, path) = @at(desk)
      expect answer(editor, path, spelled.stem.text, spelled.typed.text, edition).status() == 204
      @model.answer(desk, spelled)
    }
    :withdraw(desk, stem) => {
      (editor, path) = @at(desk)
      status = if @model.answers.swap_remove((desk, stem)) is none { 404 } else { 204 }
      expect editor.delete(stem_path(path, stem.text)).status() == status
    }
    :send(desk, stems) => {
      (editor, path) = @at(desk)
      status = @model.send(desk, stems)
      texts = stems.map(chosen => chosen.map<Text>(stem => stem.text))
      expect send(editor, path, texts, edition).status() == status
    }
    :rule(pairs) => @rule_on(pairs)
    :publish(respells_ts, exception) => {
      @model.publish(respells_ts, exception)
      expect publish(@chief, @model.edition, @model.rules()).status() == 201
    }
    :start_again(desk) => {
      (editor, path) = @at(desk)
      expect editor.delete(path).status() == 204
      @paths[Int(desk)] = start_session(editor, desk.text())
      @model.answers.retain((key, _) => key.0 != desk)
    }
    :lose_power => {
      power_loss()
      start([])
    }
  }
}

fn Office.rule_on(edit self, pairs: [Ruled]) {
  var adopt = List<Spelled>(), decline = List<Spelled>()
  for pair in pairs {
    var spelled = pair.spelled
    if pair.desk is some(desk) and @model.answers.get((desk, spelled.stem)) is some(answered) {
      spelled.typed = answered.typed
    }

    if pair.is_adopted { adopt.push(spelled) } else { decline.push(spelled) }
  }

  (adopted, declined) = (adopt.map(written_pair), decline.map(written_pair))
  reply = rule(@chief, adopted.map(it => it[..]), declined.map(it => it[..]), @model.edition)
  status = @model.rule(adopt, decline)
  expect reply.status() == status
  if status == 200 { expect reply.int_at("edition") == @model.edition }
}

fn written_pair(spelled: Spelled) -> Text { "{spelled.stem.text} {spelled.typed.text}" }

fn Office.expect_same(self) {
  (list, latest) = (@chief.get("/proposals"), @chief.get("/rules"))
  expect list.json_at("stems") == @model.listed() and list.int_at("edition") == @model.edition
  expect latest.json_at("rules") == json.encode(@model.rules())
  for desk in Desk.all {
    (editor, path) = @at(desk)
    expect followed(editor, path) == @model.followed(desk)
  }
}
