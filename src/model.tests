// Runs random sessions in a tiny language, beside a slow model that calls none of the real code.
// scenes/session_model.tests runs the whole server beside the same model.
import unicode
import ./conversion { Conversion }
import ./decisions { Decision, Decisions }
import ./letters { LetterRule }
import ./questions
import ./rulebook { Exception, Rulebook, Rules, SuffixRule, SuffixTable }
import ./samples { document_of }

// ц is always in doubt. The tables have -та or -ті, and then perhaps -т, which only follows а.
pub data Edition { t_is_d: Bool, has_second_table: Bool, lists_bats: Bool }

pub fn rules_of(edition: Edition) -> Rules {
  first = [SuffixRule { cyrillic: "та" }, SuffixRule { cyrillic: "ті" }]
  var rules = Rules {
    name: "tiny",
    letters: [
      LetterRule { cyrillic: "а", latin: ["a"] },
      LetterRule { cyrillic: "б", latin: ["b"] },
      LetterRule { cyrillic: "і", latin: ["y"] },
      LetterRule { cyrillic: "т", latin: [if edition.t_is_d { "d" } else { "t" }] },
      LetterRule { cyrillic: "ц", latin: ["s", "z"] },
    ],
    suffix_tables: [SuffixTable { name: "first", suffixes: first }],
  }

  second = SuffixTable { name: "second", suffixes: [SuffixRule { cyrillic: "т", after: "а" }] }
  if edition.has_second_table { rules.suffix_tables.push(second) }
  if edition.lists_bats {
    rules.exceptions.push(Exception { cyrillic: "бац", latin: "baz" })
  }

  rules
}

pub table Root | text: Str {
  ba           | "ба"
  bats         | "бац"
  tsa          | "ца"
  iba          | "іба"
}

pub table Tail | text: Str {
  bare         | ""
  ta           | "та"
  t            | "т"
  tat          | "тат"
  tata         | "тата"
  ti           | "ті"
}

pub data Term { root: Root, tail: Tail, has_capital: Bool }
pub data Token { term: Term, is_quoted: Bool, has_latin_i: Bool }

// The model goes by a token's term. How it's typed only shows where it stays as written.
fn Token.typed(self) -> Text {
  word = @term.text()
  typed = if @has_latin_i { word.replace("і", "i").replace("І", "I") } else { word }
  if @is_quoted { "«{typed}»" } else { typed }
}

pub fn Term.text(self) -> Text { raised(@has_capital, "{@root.text}{@tail.text}") }

fn raised(has_capital: Bool, word: Str) -> Text {
  if not has_capital { return word }
  first = unicode.first_graphemes(word, 1)
  unicode.upper(first) + word[first.size..]
}

fn all_terms() -> List<Term> {
  Root.all.flat_map(root => Tail.all.flat_map(tail => {
    [Term { root, tail, has_capital: true }, Term { root, tail, has_capital: false }]
  }))
}

// What the editor wrote, and under which edition. No edition spells anything so.
pub data Made { latin: Text, edition: Edition }

pub data Model {
  tokens: List<Token>,
  edition: Edition,
  answers: Map<Text, Made> = Map(),
  not_stems: Set<Text> = Set(),
  choices: Map<Int, Made> = Map(),  // by token
}

fn by_letters(edition: Edition, word: Str) -> Text {
  t = if edition.t_is_d { "d" } else { "t" }
  word.replace("а", "a").replace("б", "b").replace("і", "y").replace("т", t)
}

// The ending, if the word is a form of the stem.
fn ending_after(edition: Edition, stem: Str, word: Str) -> Text? {
  small = unicode.lower(word)
  if stem != unicode.lower(stem) and word == small { return none }

  ending: Text = try small.strip_prefix(unicode.lower(stem))
  takes_second = ending == "тат" or (ending == "т" and stem.ends_with("а"))
  if ending is "" | "та" | "ті" or (edition.has_second_table and takes_second) {
    ending
  } else {
    none
  }
}

// All that an edition says about a stem or a word.
fn said(edition: Edition, word: Str) -> Text {
  if edition.lists_bats and ending_after(edition, "бац", word) is some(ending) {
    return "listed {by_letters(edition, ending)}"
  }

  by_letters(edition, word)
}

pub fn Model.is_reopened(self, made: Made, word: Str) -> Bool {
  loses_t = made.latin.contains("t") and not made.edition.t_is_d and @edition.t_is_d
  loses_t or said(made.edition, word) != said(@edition, word)
}

pub fn Model.has_stem(self, stem: Str) -> Bool {
  @tokens.any(it => not it.is_quoted and ending_after(@edition, stem, it.term.text()) is not none)
}

pub fn Model.has_word(self, word: Str) -> Bool {
  @tokens.any(it => not it.is_quoted and unicode.lower(it.term.text()) == unicode.lower(word))
}

// A token's spelling, and whether it's open.
fn Model.outcome(self, index: Int) -> (Text, Bool) {
  Token { term, is_quoted, .. } = @tokens[index]
  (word, typed) = (term.text(), @tokens[index].typed())
  if is_quoted { return (typed, false) }
  if @choices.get(index) is some(made) { return (made.latin, @is_reopened(made, word)) }

  // Capitals sort before small letters, so a name comes before the same stem without one.
  for stem in all_terms().map(it => it.text()).sorted_by(it => (-it.size, it[..])) {
    ending = by_letters(@edition, ending_after(@edition, stem, word) else continue)
    if @answers.get(stem) is some(made) {
      return (raised(term.has_capital, made.latin + ending), @is_reopened(made, stem))
    }

    if @edition.lists_bats and stem == "бац" {
      return (raised(term.has_capital, "baz" + ending), false)
    }
  }

  if term.has_capital or word.contains("ц") {
    (typed, true)
  } else {
    (by_letters(@edition, word), false)
  }
}

pub fn Model.open(self) -> Int {
  List.filled_by(@tokens.size, i => @outcome(i)).count(it => it.1)
}

// Finds out how many occurrences an answer settles by giving it.
pub fn Model.settled_by(self, stem: Str) -> Int {
  var after = copy self
  after.answers[stem] = Made { latin: "q", edition: @edition }
  @open() - after.open()
}

pub fn Model.is_ruled_out(self, stem: Str) -> Bool {
  @not_stems.any(it => unicode.lower(it) == unicode.lower(stem))
}

pub fn Model.most_settled(self) -> Int {
  stems = all_terms().map(term => term.text()).filter(stem => not @is_ruled_out(stem))
  stems.map(stem => @settled_by(stem)).max() else 0
}

pub fn Model.converted(self) -> Text {
  "a 1, " + List.filled_by(@tokens.size, index => "{@outcome(index).0}, ").join("")
}

// The first word keeps the others from starting the sentence, so each capital marks a name.
pub fn Model.text(self, count: Int) -> Text {
  "а 1, " + @tokens[..count].map(token => "{token.typed()}, ").join("")
}

type Step = answer_question | answer(Term) | choose(u8) | publish(Edition)
pub type Tokens = List<Token> where 1 <= it.size <= 8
type Steps = List<Step> where it.size <= 10

test "a session agrees with the model" (tokens: Tokens, first: Edition, steps: Steps) {
  set_time_limit(120s)
  var model = Model { tokens, edition: first }, decisions = Decisions {}
  text = model.text(tokens.size)
  document = document_of(text)
  for number, step in steps + [Step.answer_question] {
    book = Rulebook(rules_of(model.edition))
    conversion = Conversion(book, document, decisions)
    expect_same(model, conversion)

    made = Made { latin: "q".repeat(number + 1), edition: model.edition }
    var stem: Text? = none, token: Int? = none
    match step {
      :answer_question => match questions.next(conversion) else continue {
        :stem(asked) => stem = asked
        :choice(occurrence) =>
          token = text.char_list()[..occurrence.word.start].count(it => it == ',') - 1
      }
      :answer(term) => stem = term.text()
      :choose(index) => token = Int(index) % tokens.size
      :publish(edition) => model.edition = edition
    }

    if stem is some(subject) {
      model.answers[subject] = made
      decisions.stems[subject] = :spelled(Decision.for_stem(book, subject, made.latin))
    }

    if token is some(index) {
      model.choices[index] = made
      choice = Decision.for_word(book, tokens[index].typed(), made.latin)
      decisions.choices[model.text(index).char_count()] = choice
    }
  }
}

fn expect_same(model: Model, conversion: Conversion) {
  expect conversion.text() == model.converted()
  expect conversion.open_count() == model.open()

  question = questions.next(conversion)
  expect (question is none) == (model.open() == 0)
  asked = question else return

  most = model.most_settled()
  settles = asked.reach(conversion).count(it => conversion.verdict(it).is_open)
  match asked {
    :stem(stem) => expect settles == most and model.settled_by(stem) == most
    :choice(_) => expect most == 0 and settles == 1
  }
}
