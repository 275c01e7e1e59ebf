// These tests run the real server on a simulated network, disk and clock.
import json
import tasks
import server/access_test { Customer }
import server/request_search
import server/scenarios { Reply, TestClient, anonymous, power_loss, start }
import server/two_worlds
import ./letters { LetterRule }
import ./ministry { Desk, Ministry, Spelled, Stem, Typed }
import ./model { Edition, Made, Model, Term, Tokens }
import ./rulebook { CapitalRule, Exception, Rules, SuffixRule, SuffixTable }
import ./samples { numbered_stem, sample_rules, with_exception, with_letter }
import ./scenes/client {
  NewSession, Pair, answer, answer_each, choose, final_text, followed, listed, log_in, path_of,
  post_session, publish, refusal_of, rule, rule_out, send, sign_up, start_session, stem_path,
  text_of,
}
import ./scenes/senders {
  Senders, first_list, send_more, unruled, with_proposals, with_two_entries,
}

// Starts the server, with the sample rules published as its first edition.
pub fn with_server(scene: fn()) {
  with_no_rules(() => {
    expect publish(log_in("chief"), 1, sample_rules()).status() == 201
    scene()
  })
}

// `two_worlds` keeps every reply, and the sample rules would make that too much.
pub fn with_few_rules(scene: fn()) {
  with_no_rules(() => {
    expect publish(log_in("chief"), 1, few_rules("k")).status() == 201
    scene()
  })
}

// Rules that have one of everything, and spell к as given.
pub fn few_rules(k: Str) -> Rules {
  suffixes = [SuffixRule { cyrillic: "ға", after: "о", latin: "ga" }]
  Rules {
    name: "few",
    letters: [LetterRule { cyrillic: "к", latin: [k] }],
    capitals: [CapitalRule { small: "i", capital: "İ" }],
    suffix_tables: [SuffixTable { name: "case", suffixes }],
    exceptions: [Exception { cyrillic: "цех", latin: "seh" }],
  }
}

pub fn with_no_rules(scene: fn()) {
  scenarios.run(main, settings: ["ADMIN_NAME=chief", "ADMIN_PASSWORD=chief password"], scene)
}

test "a ruling that's refused changes nothing" with scenarios {
  with_proposals(Senders { ann, chief, .. } => {
    expect rule(ann, ["цирк sirk"]).status() == 403
    expect rule(chief).status() == 400
    expect refusal_of(rule(chief, ["цирк sirk", "цирк tsirk"])) == "400 repeated_stem"
    for adopt in [["цирк sirk", "цех seh"], ["цирк sirk", "цирк sirk"], ["вагон vagon", "ат at"]] {
      expect refusal_of(rule(chief, adopt, edition: 2)) == "409 rules_changed"
    }

    for unsent in ["Ермеков Ermekov", "цех tseh", "цех Seh", "Цех Seh"] {
      refused = rule(chief, ["цирк sirk", unsent])
      expect refusal_of(refused) == "409 not_waiting" and refused.text_at("field") == "adopt[1]"
      declined = rule(chief, ["цирк sirk"], [unsent])
      expect refusal_of(declined) == "409 not_waiting" and declined.text_at("field") == "decline[0]"
    }

    expect refusal_of(rule(chief, ["цех seh"], ["цех seh"])) == "400 repeated_pair"
    expect refusal_of(rule(chief, decline: ["Абай abay", "Абай Abay"])) == "400 repeated_pair"

    expect chief.get("/rules").int_at("edition") == 1 and listed(chief) == first_list
  })
}

test "a ruling needs rules" with scenarios {
  with_no_rules(() => {
    expect refusal_of(rule(log_in("chief"), ["цирк sirk"], edition: each(0, 1)))
      == "409 rules_changed"
  })
}

test "an entry that's reopened or taken back can't be adopted" with scenarios {
  with_proposals(Senders { ann, chief, .. } => {
    expect ann.delete("/me").status() == 204
    expect refusal_of(rule(chief, ["цирк sirk"])) == "409 not_waiting"
    expect publish(chief, 2, with_letter("ц", ["c"])).status() == 201
    expect refusal_of(rule(chief, ["цирк tsirk"], edition: 2)) == "409 not_waiting"
  })
}

test "an entry keeps its counts until it's sent again, and an exception outlasts it"
    with scenarios {
  with_proposals(Senders { ann, anns, chief, .. } => {
    expect choose(ann, anns, 0, "Tsirk").status() == 204 and listed(chief) == first_list
    expect send(ann, anns, ["цирк", "цех"]).status() == 204
    expect listed(chief) == ["цех seh 2 2", "цирк sirk 1 1", "цирк tsirk 1 1"]

    expect rule(chief, ["цирк sirk"]).status() == 200
    expect text_of(ann, anns).starts_with("Tsirk keldı. Bız sirkke")
    expect ann.get("{anns}/document").json_at("is_final") == "false"

    expect ann.delete(anns).status() == 204 and listed(chief) == ["цех seh 1 1"]
    expect chief.get("/rules").json_at("rules") == json.encode(with_exception("цирк", "sirk"))
  })
}

test "pairs are adopted as they read, in their stems' places or at the end" with scenarios {
  with_proposals(senders => {
    Senders { ann, anns, bo, chief, .. } = senders
    second = send_more(senders)
    (name, word) = each(("Ermekov", "komp\u{FC}ter"), ("ermekov", "kompu\u{308}ter"))
    expect rule(chief, ["Ермеков {name}", "компьютер {word}"]).body == `{"edition":2}`

    var expected = with_exception("Ермеков", "Ermekov")
    expected.exceptions[0] = Exception { cyrillic: "компьютер", latin: "komp\u{FC}ter" }
    expect chief.get("/rules").json_at("rules") == json.encode(expected)
    expect followed(ann, anns)[1] == "Ермеков Ermekov adopted"
    expect followed(bo, second) == ["Ермеков ermekov adopted", "компьютер kompu\u{308}ter adopted"]
  })
}

test "a spelling that's too long with its accents composed can still be adopted" with scenarios {
  with_few_rules(() => {
    (ann, chief) = (sign_up("ann"), log_in("chief"))
    (path, latin) = (start_session(ann, "цирк"), "q" + "\u{344}".repeat(399))
    expect answer(ann, path, "цирк", latin).status() == 204 and send(ann, path).status() == 204
    expect listed(chief) == ["цирк {latin} 1 1"]
    expect rule(chief, ["цирк {latin}"]).status() == 200
    expect followed(ann, path) == ["цирк {latin} adopted"]
  })
}

test "a ruling that's repeated with its idempotency key gets the first reply" with scenarios {
  with_proposals(Senders { chief, .. } => {
    retrying = chief.with_header("idempotency-key", "k")
    for _ in 0..2 { expect rule(retrying, ["цирк sirk"]).body == `{"edition":2}` }
  })
}

test "a ruling adopts one pair and declines another, and outlasts a power cut" with scenarios {
  with_proposals(Senders { ann, anns, bo, bos, chief } => {
    ruled = rule(chief, ["цирк sirk"], ["цех seh"])
    expect ruled.status() == 200 and ruled.body == `{"edition":2}`
    if each(false, true) {
      power_loss()
      start([])
    }

    expect chief.get("/rules/2").json_at("rules") == json.encode(with_exception("цирк", "sirk"))
    expect listed(chief).is_empty()

    entries = ann.get("{anns}/proposal")
    expect entries.json_at("entries.0") == `{"cyrillic":"цирк","latin":"sirk","status":"adopted"}`
    expect entries.json_at("entries.1")
      == `{"cyrillic":"цех","latin":"seh","status":"declined","reason":"Write tseh."}`
    expect text_of(ann, anns) == "Sirk keldı. Bız sirkke bardyq. Ol Ermekovke seh berdı."
    expect ann.get("{anns}/document").json_at("is_final") == "true"

    expect followed(bo, bos) == ["цирк tsirk reopened", "цех seh declined"]
    expect bo.get("{bos}/question").text_at("question.stem") == "цирк"
    expect final_text(bo, start_session(bo, "циркте")) == "sirkte"
  })
}

test "declining publishes nothing, and holds until another spelling is sent" with scenarios {
  with_proposals(Senders { ann, anns, bo, bos, chief } => {
    expect rule(chief, decline: ["цех seh"]).body == `{"edition":1}`
    expect refusal_of(rule(chief, ["цех seh"])) == "409 not_waiting"
    expect ann.delete(anns).status() == 204 and send(bo, bos, List<Text>()).status() == 204
    expect send(bo, bos).status() == 204
    expect followed(bo, bos) == ["цирк tsirk waiting", "цех seh declined"]

    expect answer(bo, bos, "цех", "tseh").status() == 204
    expect followed(bo, bos) == ["цирк tsirk waiting"]
    expect send(bo, bos).status() == 204
    expect listed(chief) == ["цех tseh 1 1", "цирк tsirk 1 1"]
  })
}

test "a decline comes after an exception, and before a reopened answer" with scenarios {
  with_proposals(Senders { ann, anns, chief, .. } => {
    expect rule(chief, decline: ["цех seh"]).status() == 200
    expect publish(chief, 2, with_exception("цех", "seh")).status() == 201
    expect followed(ann, anns)[1] == "цех seh adopted"
    expect publish(chief, 3, with_letter("ц", ["c"])).status() == 201
    expect followed(ann, anns) == ["цирк sirk reopened", "цех seh declined"]
  })
}

test "a reason has 1 to 500 characters" with scenarios {
  with_proposals(Senders { chief, .. } => {
    for (size, status) in [(0, 400), (501, 400), (500, 200)] {
      pairs = [Pair { cyrillic: "цех", latin: "seh", reason: "ж".repeat(size) }]
      body = json.object().put("edition", 1).put("decline", pairs).finish()
      expect chief.post("/rulings", body).status() == status
    }
  })
}

test "a ruling that would make too many exceptions declines nothing either" with scenarios {
  set_time_limit(120s)
  with_proposals(Senders { chief, .. } => {
    var rules = sample_rules()
    rules.exceptions = List.filled_by(20_000, number => {
      Exception { cyrillic: numbered_stem(number), latin: "q" }
    })

    expect publish(chief, 2, rules).status() == 201
    expect refusal_of(rule(chief, ["цирк sirk"], ["цех seh"], 2)) == "409 too_many_exceptions"
    expect chief.get("/proposals").int_at("edition") == 2 and listed(chief) == first_list
  })
}

test "whatever fails, a ruling is whole or absent, and kept once acknowledged" with scenarios {
  set_time_limit(5m)
  with_two_entries((ann, path, chief) => {
    reply = simulate(() => rule(chief, ["цирк sirk"], ["фото foto"]))
    outcome = (chief.get("/rules").int_at("edition"), followed(ann, path))
    ruled_on: List<Text> = ["цирк sirk adopted", "фото foto declined"]
    expect outcome == (2, ruled_on) or (outcome == (1, unruled) and reply.end is not :status(200))
  })
}

test "of two rulings at once on the same pair, just one takes effect" with scenarios {
  with_two_entries((ann, path, chief) => {
    statuses = simulate(only: [], () => tasks.map_index(2, i => {
      reply = if i == 0 { rule(chief, ["цирк sirk"]) } else { rule(chief, decline: ["цирк sirk"]) }
      reply.status()
    }))

    expect (statuses, followed(ann, path)[0], chief.get("/rules").int_at("edition")) is (
      [200, 409],
      "цирк sirk adopted",
      2,
    ) | ([409, 200], "цирк sirk declined", 1)
  })
}

test "a ruling that races an edition or a withdrawal is whole or refused" with scenarios {
  with_two_entries((ann, path, chief) => {
    statuses = simulate(only: [], () => tasks.map_index(3, i => match i {
      0 => rule(chief, ["цирк sirk"], ["фото foto"]).status()
      1 => publish(chief, 2, few_rules("k")).status()
      else => ann.delete(stem_path(path, "цирк")).status()
    }))

    has_adopted = chief.get("/rules/2").contains("sirk")
    expect (statuses, has_adopted, followed(ann, path)) is (
      [200, 409, 204],
      true,
      ["фото foto declined"],
    ) | ([409, 201, 204], false, ["фото foto waiting"])
  })
}

// The tests below find each route by themselves, and copy the requests that this sends.
fn set_up_customer(name: Str) -> Customer {
  (editor, spare, chief) = (sign_up(name), log_in(name), log_in("chief"))
  expect chief.put("/linguists/{name}", "").status() == 204
  expect chief.delete("/linguists/{name}").status() == 204

  path = start_session(editor, "Цирк пен цирктер, {name} цех фотоға.", ["пен"])
  edition = editor.get(path).int_at("edition")
  spelled =
    json.object().put("edition", edition).put("latin", name).put("not_a_stem", false).finish()
  expect editor.put(stem_path(path, "цех"), spelled).status() == 204
  expect choose(editor, path, 0, name, edition).status() == 204
  expect rule_out(editor, path, "фото", edition).status() == 204
  expect send(editor, path, ["цех"], edition).status() == 204
  expect rule(chief, decline: ["цех {name}"], edition: edition).status() == 200
  Customer {
    people: [editor],
    leavers: [(spare, spare.new_request("POST", "/logout", ""))],
    staff: [chief],
    staff_only: ["PUT /rules/:edition", "/linguists/*", "GET /proposals", "POST /rulings"],
  }
}

test "each route keeps editors apart" with scenarios {
  set_time_limit(5m)
  access_test.run(with_server, set_up_customer, [
    :shared("GET /rules"),
    :shared("GET /rules/:edition"),
  ])
}

// The access test can't use this, since it would take the edition's number for a leak.
fn set_up_with_new_rules(name: Str) -> Customer {
  customer = set_up_customer(name)
  (editor, chief) = (customer.people[0], customer.staff[0])
  path = "/sessions/{editor.get("/sessions").text_at("sessions.0.id")}"
  edition = editor.get(path).int_at("edition") + 1
  expect publish(chief, edition, few_rules("c".repeat(edition))).status() == 201
  expect editor.get("{path}/decisions").json_at("choices.0.is_reopened") == "true"
  expect answer(editor, path, "цех", "{name}s", edition).status() == 204
  expect choose(editor, path, 9, name, edition).status() == 204
  expect send(editor, path, edition: edition).status() == 204
  customer
}

test "no sequence of requests breaks a rule" (seed: request_search.Seed) with scenarios {
  set_time_limit(5m)
  request_search.run(with_server, seed, set_up_with_new_rules)
}

// Ann's secret is a whole session, with an answer and a choice.
fn work_in_secret(ann: TestClient) -> Reply {
  created = post_session(ann, NewSession { title: "Secret", text: "цирк цех" })
  path = path_of(created)
  expect answer(ann, path, "цирк", "secret").status() == 204
  expect choose(ann, path, 5, "hidden").status() == 204
  created
}

test "nobody else can tell that an editor has a session, not even the admin" with scenarios {
  set_time_limit(5m)
  two_worlds.run(with_few_rules, worlds => {
    (ann, bo, chief) = (sign_up("ann"), sign_up("bo"), log_in("chief"))
    own = start_session(bo, "цирк цех")
    secret = worlds.secretly(owner: ann, outsiders: [bo, chief, anonymous()], () => {
      work_in_secret(ann)
    })

    // A write's edition, stem and position have to agree, so the test can't make these up.
    for path in [path_of(secret), own, start_session(bo, "цирк цех")] {
      _ = bo.get("{path}/question")
      for edition in [2, 1] {
        _ = answer(bo, path, "цирк", "sirk", edition)
        _ = choose(bo, path, 5, "sehqa", edition)
      }

      _ = send(bo, path)
      _ = rule(bo, ["цирк secret"])
      _ = bo.delete(stem_path(path, "цирк"))
      _ = bo.delete("{path}/occurrences/5")
    }

    _ = rule(chief, ["цирк secret"])
    _ = publish(chief, 2, few_rules("c"))
  })
}

// The entry for цирк is the same whatever `secret` is, and nothing else in the session is.
fn send_one_entry(ann: TestClient, secret: Str, word: Str) -> Reply {
  created = post_session(ann, NewSession { title: secret, text: "{word} цирк, {secret} фото" })
  path = path_of(created)
  answer_each(ann, path, [("цирк", "sirk"), (word, secret), ("фото", secret)])
  expect send(ann, path).status() == 204 and choose(ann, path, 0, secret).status() == 204
  expect send(ann, path, ["цирк"]).status() == 204
  created
}

test "a linguist learns nothing of a session but the entries that stay sent" with scenarios {
  set_time_limit(5m)
  two_worlds.run(with_few_rules, worlds => {
    (ann, chief) = (sign_up("ann"), log_in("chief"))
    _ = worlds.secretly_either(
      owner: ann,
      outsiders: [chief],
      () => send_one_entry(ann, "secret", "вагон"),
      () => send_one_entry(ann, "hidden", "ат"),
    )

    expect listed(chief) == ["цирк sirk 1 1"]
    for pair in ["фото secret", "вагон secret"] { _ = rule(chief, [pair]) }
  })
}

test "the ids of sessions that start together don't count each other" with scenarios {
  with_few_rules(() => {
    editors = ["ann", "bo", "cy"].map(name => sign_up(name))
    paths = tasks.map_index(3, i => start_session(editors[i], "цирк"))
    expect Set.of(paths.map<Text>(path => path.trim_prefix("/sessions/")[..8])).size == 3
  })
}

// A stem that's likely to be in the document: one of its words, or the root of one.
data Pick { token: u8, is_root: Bool, has_capital: Bool }

fn Pick.stem(self, tokens: Tokens) -> Text {
  term = tokens[Int(@token) % tokens.size].term
  Term { ..term, tail: if @is_root { :bare } else { term.tail }, has_capital: @has_capital }.text()
}

type Action =
  | answer(Pick)
  | rule_out(Pick)
  | withdraw_answer(Pick)
  | choose(u8)
  | withdraw_choice(u8)
  | publish(Edition)
  | lose_power

type Actions = List<Action> where 6 <= it.size <= 16

// An editor's session on the server, and what the model says that it holds.
data Modeled { editor: TestClient, path: Text, edition: Int = 1, model: Model }

test "the server agrees with the model" (tokens: Tokens, first: Edition, actions: Actions)
    with scenarios {
  set_time_limit(5m)
  with_no_rules(() => {
    (editor, chief) = (sign_up("ann"), log_in("chief"))
    expect publish(chief, 1, model.rules_of(first)).status() == 201

    start_model = Model { tokens, edition: first }
    path = start_session(editor, start_model.text(tokens.size))
    var session = Modeled { editor, path, model: start_model }
    for number, action in actions {
      // Every other spelling has a letter that some editions drop.
      session.act(action, chief, latin: "q".repeat(number + 1) + "t".repeat(number % 2))
      session.expect_results()
      session.expect_question()
      session.expect_decisions()
    }
  })
}

fn Modeled.start_of(self, token: Int) -> Int { @model.text(token).char_count() }

fn Modeled.act(edit self, action: Action, linguist: TestClient, latin: Str) {
  (tokens, made) = (@model.tokens, Made { latin, edition: @model.edition })
  match action {
    :answer(pick) => {
      stem = pick.stem(tokens)
      status = answer(@editor, @path, stem, latin, @edition).status()
      expect status == if @model.has_stem(stem) { 204 } else { 404 }
      if status != 204 { return }

      @model.answers[stem] = made
      _ = @model.not_stems.swap_remove(stem)
    }
    :rule_out(pick) => {
      stem = pick.stem(tokens)
      status = rule_out(@editor, @path, stem, @edition).status()
      expect status
        == if not @model.has_stem(stem) { 404 } else if @model.has_word(stem) { 409 } else { 204 }
      if status != 204 { return }

      @model.not_stems.add(stem)
      _ = @model.answers.swap_remove(stem)
    }
    :withdraw_answer(pick) => {
      stem = pick.stem(tokens)
      was_made = @model.answers.has(stem) or @model.not_stems.has(stem)
      expect @editor.delete(stem_path(@path, stem)).status() == if was_made { 204 } else { 404 }
      _ = @model.answers.swap_remove(stem)
      _ = @model.not_stems.swap_remove(stem)
    }
    :choose(index) => {
      token = Int(index) % tokens.size
      status = choose(@editor, @path, @start_of(token), latin, @edition).status()
      expect status == if tokens[token].is_quoted { 404 } else { 204 }
      if status == 204 { @model.choices[token] = made }
    }
    :withdraw_choice(index) => {
      token = Int(index) % tokens.size
      status = @editor.delete("{@path}/occurrences/{@start_of(token)}").status()
      expect status == if @model.choices.has(token) { 204 } else { 404 }
      _ = @model.choices.swap_remove(token)
    }
    :publish(edition) => {
      @edition += 1
      expect publish(linguist, @edition, model.rules_of(edition)).status() == 201
      @model.edition = edition
    }
    :lose_power => {
      power_loss()
      start([])
    }
  }
}

fn Modeled.expect_results(self) {
  (document, open) = (@editor.get("{@path}/document"), @model.open())
  expect document.text_at("text") == @model.converted()
  expect document.int_at("open") == open and document.int_at("edition") == @edition
  expect document.json_at("is_final") == "{open == 0}"
  expect @editor.get("{@path}/glossary").json_at("is_final") == "{open == 0}"
}

fn Modeled.expect_question(self) {
  (asked, most) = (@editor.get("{@path}/question"), @model.most_settled())
  if most > 0 {
    stem = asked.text_at("question.stem")
    expect asked.int_at("question.settles") == most and @model.settled_by(stem) == most
    expect not @model.is_ruled_out(stem)
  } else if @model.open() > 0 {
    expect asked.int_at("question.settles") == 1
    expect @model.choices.any((token, made) => {
      @start_of(token) == asked.int_at("question.at")
        and @model.is_reopened(made, @model.tokens[token].term.text())
    })
  } else {
    expect asked.json_at("question") == "null"
  }
}

fn Modeled.expect_decisions(self) {
  listed = @editor.get("{@path}/decisions")
  expect listed.json_at("not_stems") == json.encode(@model.not_stems.keys().sorted())
  expect listed.int_at("answers.size") == @model.answers.size
  for index in 0..@model.answers.size {
    stem = listed.text_at("answers.{index}.stem")
    is_reopened = @model.is_reopened(@model.answers[stem], stem)
    expect listed.json_at("answers.{index}.is_reopened") == "{is_reopened}"
  }

  expect listed.int_at("choices.size") == @model.choices.size
  for index, token in @model.choices.keys().sorted() {
    is_reopened = @model.is_reopened(@model.choices[token], @model.tokens[token].term.text())
    expect listed.json_at("choices.{index}.is_reopened") == "{is_reopened}"
  }
}

// A pair of a ruling. It's the answer at that desk, which is likely to be waiting, or else any.
data Ruled { spelled: Spelled, desk: Desk?, is_adopted: Bool }
type RuledPairs = List<Ruled> where it.size <= 3

type Event =
  | answer(Desk, Spelled)
  | withdraw(Desk, Stem)
  | send(Desk, List<Stem>?)
  | rule(RuledPairs)
  | publish(respells_ts: Bool, exception: Spelled?)
  | start_again(Desk)
  | lose_power

type Events = List<Event> where 6 <= it.size <= 16

// The sessions on the server, by desk, and what the model says of them.
data Office { chief: TestClient, editors: List<TestClient>, paths: List<Text>, model: Ministry }

test "proposals and rulings agree with their model" (first: [[Typed; 3]; 3], events: Events)
    with scenarios {
  set_time_limit(5m)
  with_server(() => {
    (ann, bo) = (sign_up("ann"), sign_up("bo"))
    editors = Desk.all.map(desk => if desk.editor == "ann" { ann } else { bo })
    paths = Desk.all.map(desk => start_session(editors[Int(desk)], desk.text()))
    var office = Office { chief: log_in("chief"), editors, paths, model: Ministry {} }
    for desk in Desk.all {
      for stem in Stem.all {
        office.act(:answer(desk, Spelled { stem, typed: first[Int(desk)][Int(stem)] }))
      }

      office.act(:send(desk, none))
    }

    for event in events {
      office.act(event)
      office.expect_same()
    }
  })
}

fn Office.at(self, desk: Desk) -> (TestClient, Text) { (@editors[Int(desk)], @paths[Int(desk)]) }

fn Office.act(edit self, event: Event) {
  edition = @model.edition
  match event {
    :answer(desk, spelled) => {
      (editor, path) = @at(desk)
      expect answer(editor, path, spelled.stem.text, spelled.typed.text, edition).status() == 204
      @model.answer(desk, spelled)
    }
    :withdraw(desk, stem) => {
      (editor, path) = @at(desk)
      status = if @model.answers.swap_remove((desk, stem)) is none { 404 } else { 204 }
      expect editor.delete(stem_path(path, stem.text)).status() == status
    }
    :send(desk, stems) => {
      (editor, path) = @at(desk)
      status = @model.send(desk, stems)
      texts = stems.map(chosen => chosen.map<Text>(stem => stem.text))
      expect send(editor, path, texts, edition).status() == status
    }
    :rule(pairs) => @rule_on(pairs)
    :publish(respells_ts, exception) => {
      @model.publish(respells_ts, exception)
      expect publish(@chief, @model.edition, @model.rules()).status() == 201
    }
    :start_again(desk) => {
      (editor, path) = @at(desk)
      expect editor.delete(path).status() == 204
      @paths[Int(desk)] = start_session(editor, desk.text())
      @model.answers.retain((key, _) => key.0 != desk)
    }
    :lose_power => {
      power_loss()
      start([])
    }
  }
}

fn Office.rule_on(edit self, pairs: [Ruled]) {
  var adopt = List<Spelled>(), decline = List<Spelled>()
  for pair in pairs {
    var spelled = pair.spelled
    if pair.desk is some(desk) and @model.answers.get((desk, spelled.stem)) is some(answered) {
      spelled.typed = answered.typed
    }

    if pair.is_adopted { adopt.push(spelled) } else { decline.push(spelled) }
  }

  (adopted, declined) = (adopt.map(written_pair), decline.map(written_pair))
  reply = rule(@chief, adopted.map(it => it[..]), declined.map(it => it[..]), @model.edition)
  status = @model.rule(adopt, decline)
  expect reply.status() == status
  if status == 200 { expect reply.int_at("edition") == @model.edition }
}

fn written_pair(spelled: Spelled) -> Text { "{spelled.stem.text} {spelled.typed.text}" }

fn Office.expect_same(self) {
  (list, latest) = (@chief.get("/proposals"), @chief.get("/rules"))
  expect list.json_at("stems") == @model.listed() and list.int_at("edition") == @model.edition
  expect latest.json_at("rules") == json.encode(@model.rules())
  for desk in Desk.all {
    (editor, path) = @at(desk)
    expect followed(editor, path) == @model.followed(desk)
  }
}
