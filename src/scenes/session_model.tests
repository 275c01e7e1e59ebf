// Runs random sessions through the routes, beside the slow model in model.tests.
import json
import server/scenarios { TestClient, power_loss, start }
import ../main { with_no_rules }
import ../model { Edition, Made, Model, Term, Tokens }
import ./client { answer, choose, log_in, publish, rule_out, sign_up, start_session, stem_path }

// A stem that's likely to be in the document: one of its words, or the root of one.
data Pick { token: u8, is_root: Bool, has_capital: Bool }

fn Pick.stem(self, tokens: Tokens) -> Text {
  term = tokens[Int(@token) % tokens.size].term
  Term { ..term, tail: if @is_root { :bare } else { term.tail }, has_capital: @has_capital }.text()
}

type Action =
  | answer(Pick)
  | rule_out(Pick)
  | withdraw_answer(Pick)
  | choose(u8)
  | withdraw_choice(u8)
  | publish(Edition)
  | lose_power

type Actions = List<Action> where 6 <= it.size <= 16

// An editor's session on the server, and what the model says that it holds.
data Modeled { editor: TestClient, path: Text, edition: Int = 1, model: Model }

test "the server agrees with the model" (tokens: Tokens, first: Edition, actions: Actions)
    with scenarios {
  set_time_limit(5m)
  with_no_rules(() => {
    (editor, chief) = (sign_up("ann"), log_in("chief"))
    expect publish(chief, 1, model.rules_of(first)).status() == 201

    start_model = Model { tokens, edition: first }
    path = start_session(editor, start_model.text(tokens.size))
    var session = Modeled { editor, path, model: start_model }
    for number, action in actions {
      // Every other spelling has a letter that some editions drop.
      session.act(action, chief, latin: "q".repeat(number + 1) + "t".repeat(number % 2))
      session.expect_results()
      session.expect_question()
      session.expect_decisions()
    }
  })
}

fn Modeled.start_of(self, token: Int) -> Int { @model.text(token).char_count() }

fn Modeled.act(edit self, action: Action, linguist: TestClient, latin: Str) {
  (tokens, made) = (@model.tokens, Made { latin, edition: @model.edition })
  match action {
    :answer(pick) => {
      stem = pick.stem(tokens)
      status = answer(@editor, @path, stem, latin, @edition).status()
      expect status == if @model.has_stem(stem) { 204 } else { 404 }
      if status != 204 { return }

      @model.answers[stem] = made
      _ = @model.not_stems.swap_remove(stem)
    }
    :rule_out(pick) => {
      stem = pick.stem(tokens)
      status = rule_out(@editor, @path, stem, @edition).status()
      expect status
        == if not @model.has_stem(stem) { 404 } else if @model.has_word(stem) { 409 } else { 204 }
      if status != 204 { return }

      @model.not_stems.add(stem)
      _ = @model.answers.swap_remove(stem)
    }
    :withdraw_answer(pick) => {
      stem = pick.stem(tokens)
      was_made = @model.answers.has(stem) or @model.not_stems.has(stem)
      expect @editor.delete(stem_path(@path, stem)).status() == if was_made { 204 } else { 404 }
      _ = @model.answers.swap_remove(stem)
      _ = @model.not_stems.swap_remove(stem)
    }
    :choose(index) => {
      token = Int(index) % tokens.size
      status = choose(@editor, @path, @start_of(token), latin, @edition).status()
      expect status == if tokens[token].is_quoted { 404 } else { 204 }
      if status == 204 { @model.choices[token] = made }
    }
    :withdraw_choice(index) => {
      token = Int(index) % tokens.size
      status = @editor.delete("{@path}/occurrences/{@start_of(token)}").status()
      expect status == if @model.choices.has(token) { 204 } else { 404 }
      _ = @model.choices.swap_remove(token)
    }
    :publish(edition) => {
      @edition += 1
      expect publish(linguist, @edition, model.rules_of(edition)).status() == 201
      @model.edition = edition
    }
    :lose_power => {
      power_loss()
      start([])
    }
  }
}

fn Modeled.expect_results(self) {
  (document, open) = (@editor.get("{@path}/document"), @model.open())
  expect document.text_at("text") == @model.converted()
  expect document.int_at("open") == open and document.int_at("edition") == @edition
  expect document.json_at("is_final") == "{open == 0}"
  expect @editor.get("{@path}/glossary").json_at("is_final") == "{open == 0}"
}

fn Modeled.expect_question(self) {
  (asked, most) = (@editor.get("{@path}/question"), @model.most_settled())
  if most > 0 {
    stem = asked.text_at("question.stem")
    expect asked.int_at("question.settles") == most and @model.settled_by(stem) == most
    expect not @model.is_ruled_out(stem)
  } else if @model.open() > 0 {
    expect asked.int_at("question.settles") == 1
    expect @model.choices.any((token, made) => {
      @start_of(token) == asked.int_at("question.at")
        and @model.is_reopened(made, @model.tokens[token].term.text())
    })
  } else {
    expect asked.json_at("question") == "null"
  }
}

fn Modeled.expect_decisions(self) {
  listed = @editor.get("{@path}/decisions")
  expect listed.json_at("not_stems") == json.encode(@model.not_stems.keys().sorted())
  expect listed.int_at("answers.size") == @model.answers.size
  for index in 0..@model.answers.size {
    stem = listed.text_at("answers.{index}.stem")
    is_reopened = @model.is_reopened(@model.answers[stem], stem)
    expect listed.json_at("answers.{index}.is_reopened") == "{is_reopened}"
  }

  expect listed.int_at("choices.size") == @model.choices.size
  for index, token in @model.choices.keys().sorted() {
    is_reopened = @model.is_reopened(@model.choices[token], @model.tokens[token].term.text())
    expect listed.json_at("choices.{index}.is_reopened") == "{is_reopened}"
  }
}
