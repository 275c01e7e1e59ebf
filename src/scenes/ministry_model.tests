// Runs random proposals and rulings through the routes, beside the slow model in ministry.tests.
import json
import server/scenarios { TestClient, power_loss, start }
import ../main { with_server }
import ../ministry { Desk, Ministry, Spelled, Stem, Typed }
import ./client { answer, followed, log_in, publish, rule, send, sign_up, start_session, stem_path }

// A pair of a ruling. It's the answer at that desk, which is likely to be waiting, or else any.
data Ruled { spelled: Spelled, desk: Desk?, is_adopted: Bool }
type RuledPairs = List<Ruled> where it.size <= 3

type Event =
  | answer(Desk, Spelled)
  | withdraw(Desk, Stem)
  | send(Desk, List<Stem>?)
  | rule(RuledPairs)
  | publish(respells_ts: Bool, exception: Spelled?)
  | start_again(Desk)
  | lose_power

type Events = List<Event> where 6 <= it.size <= 16

// The sessions on the server, by desk, and what the model says of them.
data Office { chief: TestClient, editors: List<TestClient>, paths: List<Text>, model: Ministry }

test "proposals and rulings agree with their model" (first: [[Typed; 3]; 3], events: Events)
    with scenarios {
  set_time_limit(5m)
  with_server(() => {
    (ann, bo) = (sign_up("ann"), sign_up("bo"))
    editors = Desk.all.map(desk => if desk.editor == "ann" { ann } else { bo })
    paths = Desk.all.map(desk => start_session(editors[Int(desk)], desk.text()))
    var office = Office { chief: log_in("chief"), editors, paths, model: Ministry {} }
    for desk in Desk.all {
      for stem in Stem.all {
        office.act(:answer(desk, Spelled { stem, typed: first[Int(desk)][Int(stem)] }))
      }

      office.act(:send(desk, none))
    }

    for event in events {
      office.act(event)
      office.expect_same()
    }
  })
}

fn Office.at(self, desk: Desk) -> (TestClient, Text) { (@editors[Int(desk)], @paths[Int(desk)]) }

fn Office.act(edit self, event: Event) {
  edition = @model.edition
  match event {
    :answer(desk, spelled) => {
      (editor, path) = @at(desk)
      expect answer(editor, path, spelled.stem.text, spelled.typed.text, edition).status() == 204
      @model.answer(desk, spelled)
    }
    :withdraw(desk, stem) => {
      (editor, path) = @at(desk)
      status = if @model.answers.swap_remove((desk, stem)) is none { 404 } else { 204 }
      expect editor.delete(stem_path(path, stem.text)).status() == status
    }
    :send(desk, stems) => {
      (editor, path) = @at(desk)
      status = @model.send(desk, stems)
      texts = stems.map(chosen => chosen.map<Text>(stem => stem.text))
      expect send(editor, path, texts, edition).status() == status
    }
    :rule(pairs) => @rule_on(pairs)
    :publish(respells_ts, exception) => {
      @model.publish(respells_ts, exception)
      expect publish(@chief, @model.edition, @model.rules()).status() == 201
    }
    :start_again(desk) => {
      (editor, path) = @at(desk)
      expect editor.delete(path).status() == 204
      @paths[Int(desk)] = start_session(editor, desk.text())
      @model.answers.retain((key, _) => key.0 != desk)
    }
    :lose_power => {
      power_loss()
      start([])
    }
  }
}

fn Office.rule_on(edit self, pairs: [Ruled]) {
  var adopt = List<Spelled>(), decline = List<Spelled>()
  for pair in pairs {
    var spelled = pair.spelled
    if pair.desk is some(desk) and @model.answers.get((desk, spelled.stem)) is some(answered) {
      spelled.typed = answered.typed
    }

    if pair.is_adopted { adopt.push(spelled) } else { decline.push(spelled) }
  }

  (adopted, declined) = (adopt.map(written_pair), decline.map(written_pair))
  reply = rule(@chief, adopted.map(it => it[..]), declined.map(it => it[..]), @model.edition)
  status = @model.rule(adopt, decline)
  expect reply.status() == status
  if status == 200 { expect reply.int_at("edition") == @model.edition }
}

fn written_pair(spelled: Spelled) -> Text { "{spelled.stem.text} {spelled.typed.text}" }

fn Office.expect_same(self) {
  (list, latest) = (@chief.get("/proposals"), @chief.get("/rules"))
  expect list.json_at("stems") == @model.listed() and list.int_at("edition") == @model.edition
  expect latest.json_at("rules") == json.encode(@model.rules())
  for desk in Desk.all {
    (editor, path) = @at(desk)
    expect followed(editor, path) == @model.followed(desk)
  }
}
