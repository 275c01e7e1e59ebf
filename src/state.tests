// These tests break each rule in `State.rules` on purpose. The routes never do, so nothing else
// would notice if a rule were weakened or removed.
import ./grounds { Grounds }
import ./samples { sample_rules }

// Returns whether the rules let `user_id` make this edit to a State in which Ann has one session,
// and has sent its one answer.
fn is_allowed(user_id: Str, role: Int = access.editor, make_edit: fn(edit State)) -> Bool {
  var before = State {}
  publish(edit before, 1)
  before.decline("цех", "seh", "Write tseh.")
  add_session(edit before, "ann", 0)
  add_entry(edit before, "ann", "0", "бір")
  var after = copy before, tx = saved_state.fake_tx(user_id, Moment.epoch(), role: role)
  make_edit(edit after)
  saved_state.run_rules(before, after, edit tx)
  tx.broken_rule is none
}

const decree = Session { title: "Decree", created_at: Moment.epoch() }

fn original(owner: Str, text: Str) -> Private<Original> {
  Private(owner, Original { text, protected: [] })
}

fn add_session(edit state: State, owner: Str, number: Int) {
  state.sessions.put((owner, "{number}"), Private(owner, decree))
  state.originals.put((owner, "{number}"), original(owner, "бір"))
  add_answer(edit state, owner, "{number}", "бір")
  add_choice(edit state, owner, "{number}", 0)
}

fn add_entry(edit state: State, owner: Str, id: Str, stem: Str) {
  sent = Sent { latin: "bir", grounds: choice.grounds, forms: [], rank: 0 }
  state.sent.put((owner, id, stem), sent)
}

const choice = Decision {
  latin: "bir",
  grounds: Grounds { official: :by_letters("bır"), endings: [], letters: [] },
}

fn add_choice(edit state: State, owner: Str, id: Str, at: Int) {
  state.choices.put((owner, id, at), Private(owner, choice))
}

fn add_answer(edit state: State, owner: Str, id: Str, stem: Str) {
  state.answers.put((owner, id, stem), Private(owner, Answer.not_a_stem))
}

fn publish(edit state: State, edition: Int) {
  state.editions.put(edition, Edition { published_at: Moment.epoch(), rules: sample_rules() })
}

test "only a linguist publishes, and only the next edition" {
  expect is_allowed("li", access.linguist, state => publish(edit state, 2))
  expect not is_allowed("ann", state => publish(edit state, 2))
  expect not is_allowed("li", access.linguist, state => publish(edit state, 3))
  expect not is_allowed("li", access.linguist, state => state.editions.remove(1))
}

test "only a linguist declines, and for good" {
  expect is_allowed("li", access.linguist, state => state.decline("бір", "bir", "No."))
  expect not is_allowed("ann", state => state.decline("бір", "bir", "No."))
  expect not is_allowed("li", access.linguist, state => state.declined.remove(("цех", "seh")))
}

test "an editor changes only their own sessions" {
  expect is_allowed("ann", state => add_session(edit state, "ann", 1))
  expect not is_allowed("bo", state => add_session(edit state, "ann", 1))
  expect not is_allowed("bo", state => state.sessions.remove(("ann", "0")))
  expect not is_allowed("bo", state => state.sessions.put(("bo", "1"), Private("ann", decree)))
  expect not is_allowed("bo", state => state.originals.remove(("ann", "0")))
}

test "an editor decides only in their own sessions" {
  expect is_allowed("ann", state => add_answer(edit state, "ann", "0", "екі"))
  expect not is_allowed("ann", state => add_answer(edit state, "ann", "missing", "екі"))
  expect not is_allowed("bo", state => add_answer(edit state, "ann", "0", "екі"))
  expect is_allowed("ann", state => add_choice(edit state, "ann", "0", 1))
  expect not is_allowed("ann", state => add_choice(edit state, "ann", "missing", 1))
  expect not is_allowed("bo", state => add_choice(edit state, "ann", "0", 1))
}

test "an editor sends only their own answers" {
  expect is_allowed("ann", state => state.sent.remove(("ann", "0", "бір")))
  expect not is_allowed("li", access.linguist, state => state.sent.remove(("ann", "0", "бір")))
  expect not is_allowed("ann", state => add_entry(edit state, "ann", "0", "екі"))
}

test "an entry doesn't outlast its answer" {
  key: (Text, Text, Text) = ("ann", "0", "бір")
  expect is_allowed("ann", state => state.remove_session("ann", "0"))
  expect not is_allowed("ann", state => state.answers.remove(key))
  expect not is_allowed("ann", state => state.answers.put(key, Private("ann", :spelled(choice))))
}

test "an editor has at most 100,000 decisions" {
  set_time_limit(120s)
  more = each(99_998, 99_999)  // Ann starts with two.
  allowed =
    is_allowed("ann", state => for i in 0..more { add_answer(edit state, "ann", "0", "{i}") })
  expect allowed == (more == 99_998)
}

test "a removed session's rows are deleted, and no other's are" {
  var state = State {}
  for number in [1, 10] {
    add_session(edit state, "ann", number)
    add_entry(edit state, "ann", "{number}", "бір")
  }

  state.remove_session("ann", "1")
  expect state.originals.all().keys() == [("ann", "10")]
  expect state.answers.all().keys() == [("ann", "10", "бір")]
  expect state.choices.all().keys() == [("ann", "10", 0)]
  expect state.sent.all().keys() == [("ann", "10", "бір")]
}

test "an original is never altered" {
  expect not is_allowed("ann", state => state.originals.put(("ann", "0"), original("ann", "екі")))
}

test "an editor has at most 200 sessions" {
  expect is_allowed("ann", state => for i in 1..200 { add_session(edit state, "ann", i) })
  expect not is_allowed("ann", state => for i in 1..201 { add_session(edit state, "ann", i) })
}

test "one editor's rows don't count against another's quotas" {
  set_time_limit(120s)
  var before = State {}, tx = saved_state.fake_tx("an", Moment.epoch())
  for i in 0..200 { add_session(edit before, "ann", i) }
  for i in 0..100_000 { add_choice(edit before, "ann", "0", i) }
  var after = copy before
  add_session(edit after, "an", 0)
  saved_state.run_rules(before, after, edit tx)
  expect tx.broken_rule is none
}

test "a removed member's rows are deleted, and nobody else's are" {
  var state = State {}, tx = saved_state.fake_tx("ann", Moment.epoch())
  for owner in ["ann", "bo"] {
    add_session(edit state, owner, 0)
    add_entry(edit state, owner, "0", "бір")
  }

  state.remove_member(edit tx, "ann")
  expect state.sessions.all().keys() == [("bo", "0")]
  expect state.originals.all().keys() == [("bo", "0")]
  expect state.answers.all().keys() == [("bo", "0", "бір")]
  expect state.choices.all().keys() == [("bo", "0", 0)]
  expect state.sent.all().keys() == [("bo", "0", "бір")]
}
