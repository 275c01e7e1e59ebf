import server/saved_state
import ./access { Viewer }
import ./conversion { Conversion }
import ./editions
import ./glossary
import ./grounds { Grounds }
import ./questions
import ./review { ChoiceView }
import ./rulebook { Rules }
import ./samples { latin_i, sample_rules, with_exception, with_letter }
import ./sessions
import ./state { Edition, Original, Session, State }

// A store with one session, in which each edition and the session's start come a second apart.
data Stored { state: State = State {}, now: Moment = Moment.epoch() }

fn ann() -> Viewer {
  access.writer_for(saved_state.fake_tx("ann", Moment.epoch()))
}

fn started(text: Str, earlier: [Rules] = [sample_rules()]) -> Stored {
  var stored = Stored {}
  for rules in earlier { stored.publish(rules) }
  session = Session { title: "Order", created_at: stored.now + 1s }
  original = Original { text: latin_i(text), protected: [], splits_numerals: false }
  access.add_session(edit stored.state, ann(), "1", session, original)
  stored.now += 1s
  stored
}

fn Stored.publish(edit self, rules: Rules) {
  @now += 1s
  @state.add_edition(@state.latest_edition() + 1, Edition { published_at: @now, rules })
}

fn Stored.book(self) -> Rulebook { editions.latest_rulebook(@state) }

fn Stored.load(self) -> Conversion { sessions.load(@state, ann(), "1") }

fn Stored.shown(self) -> (Text, Int) { (@load().text(), @load().open_count()) }

// The decision as the older service saved it, when the letter rules `said` that of its subject.
fn as_older(decision: Decision, said: Str) -> Decision {
  grounds = Grounds { ..decision.grounds, official: :by_letters(said), takes_latin_i: false }
  Decision { ..decision, grounds }
}

fn Stored.chose(edit self, word: Str, latin: Str, said: Str) {
  choice = as_older(Decision.for_word(@book(), latin_i(word), latin), said)
  access.save_choice(edit @state, ann(), "1", 0, choice)
}

test "an older choice stands until the rules change for its word" {
  (word, said) =
    each(("цирк[i]", "(s|ts)irki"), ("Цирк[i]", "(S|Ts)irki"), ("ЦИРК[I]", "(S|TS)İRKİ"))
  var stored = started(word, [with_letter("і", ["í"]), sample_rules()])
  stored.chose(word, "q", said)
  expect stored.shown() == ("q", 0)

  stored.publish(with_letter("б", ["p"]))
  expect stored.shown() == ("q", 0)
  stored.publish(
    each(with_letter("і", ["í"]), with_letter("к", ["c"]), with_exception("цирк", "z"))
  )
  expect stored.shown() == ("q", 1)
  stored.publish(sample_rules())
  expect stored.shown() == ("q", 0)
}

test "a choice for a word with capitals in a row stands until the rules change for it" {
  (word, said) = each(
    ("ЮНЕСКОның", "İuNESKOnyñ"),
    ("ЮНЕСКОн[i]к[i]", "İuNESKOniki"),
    ("ЮНЕСКОның", "İUNESKOnyñ"),
  )

  var stored = started(word)
  stored.chose(word, "q", said)
  expect stored.shown() == ("q", 0)
  stored.publish(
    each(with_letter("ю", ["yu"]), with_exception(latin_i(word).replace("i", "і"), "z"))
  )
  expect stored.shown() == ("q", 1)
  stored.publish(with_letter("б", ["p"]))
  expect stored.shown() == ("q", 0)
}

// If capitals were carried over first, the choice would pass for one that was made under these
// rules.
test "an older choice with capitals in a row is reopened when the rules come to spell і as i" {
  word = "ЮНЕСКОш[i]л"  // It has no ending, whose new spelling would reopen it anyway.
  var stored = started(word)
  stored.chose(word, "q", said: "İuNESKOşil")
  expect stored.shown() == ("q", 0)
  stored.publish(with_letter("і", ["i"]))
  expect stored.shown() == ("q", 1)
}

test "an older choice stands if it was made after the session's first rules had changed" {
  var stored = started("б[i]р")
  stored.publish(with_letter("б", ["p"]))
  stored.chose("б[i]р", "q", said: "pir")
  expect stored.shown() == ("q", 0)
}

test "a new choice isn't taken for an older one where the rules spell і as i" {
  var stored = started("б[i]р")
  stored.publish(with_letter("і", ["i"]))
  choice = Decision.for_word(stored.book(), latin_i("б[i]р"), "q")
  access.save_choice(edit stored.state, ann(), "1", 0, choice)
  expect stored.shown() == ("q", 0)

  stored.publish(sample_rules())
  expect stored.shown() == ("q", 1)
}

fn Stored.answered(edit self, stem: Str, latin: Str, said: Str) {
  answer = as_older(Decision.for_stem(@book(), latin_i(stem), latin), said)
  access.save_answer(edit @state, ann(), "1", latin_i(stem), :spelled(answer))
}

fn Stored.asked(self) -> Text? { (try questions.next(@load())).subject(@load()) }

test "an older answer reaches its stem however it's typed, until it's withdrawn" {
  var stored = started("ол Әл[i]бекке, Әлібектен, Әл[i]бект[i]")
  stored.answered("Әл[i]бек", "Älibek", said: "Älibek")
  expect stored.shown() == ("ol Älibekke, Älibekten, Älibektı", 0)
  expect glossary.propose(stored.load()).is_empty()

  access.withdraw_answer(edit stored.state, ann(), "1", latin_i("Әл[i]бек"))
  expect stored.shown().1 == 3 and stored.asked() == "Әлібек"
}

test "an older answer is reopened by new rules, and is then asked about with і" {
  var stored = started("ол цех Әл[i]бекке")
  stored.answered("Әл[i]бек", "Älibek", said: "Älibek")
  stored.publish(each(with_letter("і", ["í"]), with_exception("Әлібек", "Alibek")))
  expect stored.shown() == ("ol цех Älibekke", 2) and stored.asked() == "Әлібек"
  expect questions.next(stored.load())?.earlier_decision(stored.load()) is not none
}

test "older answers about one stem keep their own words, until it's answered again" {
  var stored = started("білім б[i]лім біл[i]м б[i]л[i]м")
  stored.answered("б[i]лім", "x", said: "bilım")
  stored.answered("біл[i]м", "y", said: "bılim")
  expect stored.shown() == ("x x y x", 0)
  stored.answered("білім", "z", said: "bılım")
  expect stored.shown() == ("z x y z", 0)

  answer = Decision.for_stem(stored.book(), "білім", "q")
  access.save_answer(edit stored.state, ann(), "1", "білім", :spelled(answer))
  expect stored.shown() == ("q q q q", 0)
  expect glossary.propose(stored.load()).map(it => it.occurrences) == [4]
}

test "only a new spelling outranks an older answer, and only until it's withdrawn" {
  var stored = started("Ол Д[i]ламға барды.")
  stored.answered("Д[i]ла", "Dyla", said: "Dila")
  access.save_answer(edit stored.state, ann(), "1", "Діла", :not_a_stem)
  expect stored.shown() == ("Ol Dylamğa bardy.", 0)

  answer = Decision.for_stem(stored.book(), "Діла", "Dila")
  access.save_answer(edit stored.state, ann(), "1", "Діла", :spelled(answer))
  expect stored.shown() == ("Ol Dilamğa bardy.", 0)

  access.withdraw_answer(edit stored.state, ann(), "1", "Діла")
  expect stored.shown() == ("Ol Dylamğa bardy.", 0)
}

test "a stem that was ruled out with a Latin i isn't asked about again" {
  var stored = started("ол Д[i]ламға")
  expect stored.asked() == "Діла"
  access.save_answer(edit stored.state, ann(), "1", latin_i("Д[i]ла"), :not_a_stem)
  expect stored.asked() == "Ділам"
}

test "an older answer about a word with another Latin letter reaches no new word" {
  var stored = started("б[i]рaқ бірaқ")  // The a is Latin.
  stored.answered("б[i]рaқ", "q", said: "biraq")
  expect stored.shown() == ("q бірaқ", 1)
}

test "an older session keeps ХІХғ as one word, with what was decided about it" {
  var stored = started("Ол ХІХғ. Басы, ХІХғ. басы")
  answer = Decision.for_stem(stored.book(), "Хіхғ", "XIXg")
  access.save_answer(edit stored.state, ann(), "1", "Хіхғ", :spelled(answer))
  access.save_choice(
    edit stored.state,
    ann(),
    "1",
    3,
    Decision.for_word(stored.book(), "ХІХғ", "XIXğ"),
  )
  expect stored.shown() == ("Ol XIXğ. Basy, XIXg. basy", 0)
}

// Saves a choice for what an earlier version took for a word.
fn Stored.chose_at(edit self, at: Int, word: Str, latin: Str) {
  access.save_choice(edit @state, ann(), "1", at, Decision.for_word(@book(), word, latin))
}

fn Stored.choice_views(self) -> List<ChoiceView> {
  (conversion, saved_choices) = sessions.load_with_choices(@state, ann(), "1")
  review.choice_views(conversion, saved_choices)
}

fn Stored.listed(self) -> List<Text> {
  @choice_views().map(it => {
    "{it.at} {it.written} {it.latin}{if it.is_reopened { " reopened" } else { "" }}"
  })
}

test "an older choice for a times sign stands until it's withdrawn" {
  var stored = started("Бөлме 2 х 3 метр.")
  stored.chose_at(8, "х", "x")
  expect stored.shown() == ("Bölme 2 x 3 metr.", 0) and stored.listed() == ["8 х x"]

  access.withdraw_choice(edit stored.state, ann(), "1", 8)
  expect stored.shown() == ("Bölme 2 х 3 metr.", 0) and stored.listed().is_empty()
}

test "a choice for the С of a temperature stands until it's withdrawn" {
  var stored = started("5°С, 7°С")
  stored.chose_at(2, "С", "Celsi")
  expect stored.load().text() == "5°Celsi, 7°С"

  access.withdraw_choice(edit stored.state, ann(), "1", 2)
  expect stored.load().text() == "5°С, 7°С"
}

test "an older choice for what follows a soft hyphen spells just that" {
  var stored = started("Ол мек\u{AD}тепке барды.")
  stored.chose_at(7, "тепке", "tebke")
  expect stored.shown() == ("Ol mek\u{AD}tebke bardy.", 0) and stored.listed() == ["7 тепке tebke"]
}

test "an older choice for a symbol's mark and the word after it is asked for again" {
  var stored = started("▪\u{FE0F}Цирк келді.")
  stored.chose_at(1, "\u{FE0F}Цирк", "Sirk")
  expect stored.shown() == ("▪\u{FE0F}Sirk keldı.", 1) and stored.asked() == "Цирк"
  expect stored.listed() == ["1 \u{FE0F}Цирк Sirk reopened"]
}

test "an older choice to keep a mark and a word as written stands, and doubles no mark" {
  var stored = started("▪\u{FE0F}Цирк")
  stored.chose_at(1, "\u{FE0F}Цирк", "\u{FE0F}Цирк")
  expect stored.shown() == ("▪\u{FE0F}Цирк", 0)
}

test "a later choice for the same letters takes an older one's place, until it's withdrawn" {
  var stored = started("▪\u{FE0F}Цирк мек\u{AD}тепке")
  stored.chose_at(1, "\u{FE0F}Цирк", "a")
  stored.chose_at(2, "Цирк", "b")
  stored.chose_at(11, "тепке", "c")
  stored.chose_at(7, "мек\u{AD}тепке", "d")
  expect stored.shown() == ("▪\u{FE0F}b d", 0)
  expect stored.listed().sorted()
    == ["1 \u{FE0F}Цирк a", "11 тепке c", "2 Цирк b", "7 мек\u{AD}тепке d"]

  for at in [2, 7] { access.withdraw_choice(edit stored.state, ann(), "1", at) }
  expect stored.shown() == ("▪\u{FE0F}a mek\u{AD}c", 1)
}

// Any version may have taken any of these for a word, whatever is beside it.
table Letters | text: Str {
  plain       | "мек"
  doubtful    | "Цирк"
  times       | "х"
  celsius     | "С"
  numeral     | "ХІХ"
  glued       | "ХІХғ"
  capitals    | "АЗИЯда"
  accented    | "аи\u{306}"
  stressed    | "а\u{301}"
  broken      | "ат\u{AD}қа"
  mixed       | "бiр"
}

// `mark` is the end of the gap, if that was taken for the start of the next word.
table Gap | text: Str  | mark: Str {
  nothing | ""         | ""
  space   | " "        | ""
  digit   | " 3 "      | ""
  degrees | "°"        | ""
  soft    | "\u{AD}"   | ""
  joiner  | "\u{2060}" | ""
  bullet  | "▪"        | "\u{FE0F}"
}

data Part { gap: Gap, letters: Letters, is_chosen: Bool }

test "each saved choice is listed and spells just its letters, wherever words are cut" (
  parts: List<Part>,
) {
  var stored = started(parts.map(it => "{it.gap.text}{it.gap.mark}{it.letters.text}").join(""))
  var listed = List<(Int, Text, Text)>(), spelled = List<(Int, Text, Text)>(), at = 0
  for part in parts {
    at += part.gap.text.char_count()
    (word, latin) = (part.gap.mark + part.letters.text, "q".repeat(listed.size + 1))
    if part.is_chosen {
      stored.chose_at(at, word, latin)
      listed.push((at, word, latin))
      spelled.push((at + part.gap.mark.char_count(), part.letters.text, latin))
    }

    at += word.char_count()
  }

  conversion = stored.load()
  views = stored.choice_views()
  expect views.map(it => (it.at, copy it.written, copy it.latin)) == listed
  expect views.all(it => it.is_reopened == it.written.starts_with("\u{FE0F}"))
  expect spelled == conversion.occurrences.filter_map(it => {
    verdict = conversion.verdict(it)
    if verdict.source is not :choice { return none }
    (Int(it.word.start), conversion.document.written(it.word), verdict.spelling)
  })
}
