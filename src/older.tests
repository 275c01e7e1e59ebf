import server/saved_state
import ./access { Viewer }
import ./conversion { Conversion }
import ./editions
import ./grounds { Grounds }
import ./rulebook { Rules }
import ./samples { latin_i, sample_rules, with_exception, with_letter }
import ./sessions
import ./state { Edition, Original, Session, State }

// A store with one session, in which each edition and the session's start come a second apart.
data Stored { state: State = State {}, now: Moment = Moment.epoch() }

fn ann() -> Viewer {
  access.writer_for(saved_state.fake_tx("ann", Moment.epoch()))
}

fn started(text: Str, earlier: [Rules] = [sample_rules()]) -> Stored {
  var stored = Stored {}
  for rules in earlier { stored.publish(rules) }
  session = Session { title: "Order", created_at: stored.now + 1s }
  original = Original { text: latin_i(text), protected: [] }
  access.add_session(edit stored.state, ann(), "1", session, original)
  stored.now += 1s
  stored
}

fn Stored.publish(edit self, rules: Rules) {
  @now += 1s
  @state.add_edition(@state.latest_edition() + 1, Edition { published_at: @now, rules })
}

fn Stored.book(self) -> Rulebook { editions.latest_rulebook(@state) }

fn Stored.load(self) -> Conversion { sessions.load(@state, ann(), "1") }

fn Stored.shown(self) -> (Text, Int) { (@load().text(), @load().open_count()) }

// The decision as the older service saved it, when the letter rules `said` that of its subject.
fn as_older(decision: Decision, said: Str) -> Decision {
  grounds = Grounds { ..decision.grounds, official: :by_letters(said), takes_latin_i: false }
  Decision { ..decision, grounds }
}

fn Stored.chose(edit self, word: Str, latin: Str, said: Str) {
  choice = as_older(Decision.for_word(@book(), latin_i(word), latin), said)
  access.save_choice(edit @state, ann(), "1", 0, choice)
}

test "an older choice stands until the rules change for its word" {
  (word, said) =
    each(("цирк[i]", "(s|ts)irki"), ("Цирк[i]", "(S|Ts)irki"), ("ЦИРК[I]", "(S|TS)İRKİ"))
  var stored = started(word, [with_letter("і", ["í"]), sample_rules()])
  stored.chose(word, "q", said)
  expect stored.shown() == ("q", 0)

  stored.publish(with_letter("б", ["p"]))
  expect stored.shown() == ("q", 0)
  stored.publish(
    each(with_letter("і", ["í"]), with_letter("к", ["c"]), with_exception("цирк", "z"))
  )
  expect stored.shown() == ("q", 1)
  stored.publish(sample_rules())
  expect stored.shown() == ("q", 0)
}

test "an older choice stands if it was made after the session's first rules had changed" {
  var stored = started("б[i]р")
  stored.publish(with_letter("б", ["p"]))
  stored.chose("б[i]р", "q", said: "pir")
  expect stored.shown() == ("q", 0)
}

test "a new choice isn't taken for an older one where the rules spell і as i" {
  var stored = started("б[i]р")
  stored.publish(with_letter("і", ["i"]))
  choice = Decision.for_word(stored.book(), latin_i("б[i]р"), "q")
  access.save_choice(edit stored.state, ann(), "1", 0, choice)
  expect stored.shown() == ("q", 0)

  stored.publish(sample_rules())
  expect stored.shown() == ("q", 1)
}
