// The routes by which an editor sees what's left to decide, and what has been decided.
import json { Json }
import server/http { Request, SignedIn }
import server/verbs { Verbs }
import ./access
import ./characters
import ./choices { SavedChoice }
import ./conversion { Conversion, Doubt, Occurrence, Source }
import ./grounds { Official }
import ./questions { Question }
import ./sentences
import ./sessions
import ./state { database }

pub fn add_routes(edit router: http.Router<Text>) {
  router.read("GET /sessions/:id/question", show_question)
  router.read("GET /sessions/:id/occurrences", list_occurrences)
  router.read("GET /sessions/:id/decisions", list_decisions)
}

const max_examples = 5

// `at` and `sentence_at` count characters from the start of the document.
data OccurrenceView is Json {
  at: Int,
  written: Text,
  spelling: Text,
  source: Source,
  is_open: Bool,
  doubt: Doubt?,
  stems: List<Text>,
  sentence: Text,
  sentence_at: Int,
}

fn occurrence_view(conversion: Conversion, occurrence: Occurrence) -> OccurrenceView {
  form = conversion.forms[occurrence.form]
  verdict = conversion.verdict(occurrence)
  sentence = sentences.around(conversion.document, occurrence.word)
  OccurrenceView {
    at: occurrence.word.start,
    written: form.written,
    spelling: verdict.spelling,
    source: verdict.source,
    is_open: verdict.is_open,
    doubt: occurrence.doubt,
    stems: form.readings.map(reading => reading.stem),
    sentence: sentence.text,
    sentence_at: sentence.start,
  }
}

data FormCount is Json { written: Text, occurrences: Int }

// Why a decision is being asked for again.
data Reopened is Json { latin: Text, rules_said: Official, rules_say: Official }

// It has either a `stem`, or the position of the one occurrence that it's about. `settles` counts
// the open occurrences. `forms` has all that the answer would spell, even those that aren't in
// doubt.
data QuestionView is Json {
  stem: Text?,
  at: Int?,
  settles: Int,
  suggestions: List<Text>,
  reopened: Reopened?,
  forms: List<FormCount>,
  examples: List<OccurrenceView>,
}

data NextQuestion { edition: Int, open: Int, question: QuestionView? }
NextQuestion is Json { writes_null = true }

fn show_question(caller: SignedIn<Text>, request: Request, id: Str) -> NextQuestion {
  database.read(request, state => {
    conversion = sessions.load(state, access.viewer_for(caller), id)
    NextQuestion {
      edition: state.latest_edition(),
      open: conversion.open_count(),
      question: questions.next(conversion).map(question => question_view(conversion, question)),
    }
  })
}

fn question_view(conversion: Conversion, question: Question) -> QuestionView {
  subject = question.subject(conversion)
  reached = question.reach(conversion)
  open = reached.filter(occurrence => conversion.verdict(occurrence).is_open)
  var counts = Map<Text, Int>()
  for occurrence in reached { counts.increment(conversion.forms[occurrence.form].written) }

  rules_say = grounds.official(conversion.book, subject)
  QuestionView {
    stem: if question is :stem(stem) { stem } else { none },
    at: if question is :choice(occurrence) { occurrence.word.start } else { none },
    settles: open.size,
    suggestions: match rules_say {
      :by_exception(spelling) => [spelling]
      :by_letters(_) => conversion.book.alphabet.suggestions(subject)
    },
    reopened: question.earlier_decision(conversion).map(earlier => {
      Reopened { latin: earlier.latin, rules_said: earlier.grounds.official, rules_say }
    }),
    forms: counts.map((written, occurrences) => FormCount { written, occurrences }),
    examples: examples(open).map(occurrence => occurrence_view(conversion, occurrence)),
  }
}

// Shows as many different forms as it can, since a false stem is likeliest to show in an odd one.
fn examples(occurrences: [Occurrence]) -> List<Occurrence> {
  var seen = Set<Size>(), firsts = List<Occurrence>(), repeats = List<Occurrence>()
  for occurrence in occurrences {
    if seen.has(occurrence.form) { repeats.push(occurrence) } else { firsts.push(occurrence) }
    seen.add(occurrence.form)
  }

  (firsts + repeats).first_items(max_examples).sorted_by(occurrence => occurrence.word.start)
}

pub type PageSize = Int where 1 <= it <= 1000

data Wanted is http.Query {
  stem: Text? = none,
  only_open: Bool = false,
  from: Int = 0,
  limit: PageSize = 100,
}

data OccurrencePage { occurrences: List<OccurrenceView>, next: Int? }
OccurrencePage is Json { writes_null = true }

fn list_occurrences(
  caller: SignedIn<Text>,
  request: Request,
  id: Str,
  wanted: Wanted,
) -> OccurrencePage {
  database.read(request, state => {
    conversion = sessions.load(state, access.viewer_for(caller), id)
    matching = conversion.occurrences.filter(it => is_wanted(conversion, it, wanted))
    OccurrencePage {
      occurrences: matching.first_items(wanted.limit).map(it => occurrence_view(conversion, it)),
      next: matching.get(wanted.limit)?.word.start,
    }
  })
}

fn is_wanted(conversion: Conversion, occurrence: Occurrence, wanted: Wanted) -> Bool {
  if occurrence.word.start < wanted.from { return false }
  if wanted.only_open and not conversion.verdict(occurrence).is_open { return false }
  stem = wanted.stem else return true
  conversion.forms[occurrence.form].has_stem(stem)
}

data AnswerView is Json { stem: Text, latin: Text, is_reopened: Bool }
pub data ChoiceView is Json { at: Int, written: Text, latin: Text, is_reopened: Bool }

data DecisionList is Json {
  edition: Int,
  answers: List<AnswerView> = [],
  not_stems: List<Text> = [],
  choices: List<ChoiceView> = [],
}

fn list_decisions(caller: SignedIn<Text>, request: Request, id: Str) -> DecisionList {
  database.read(request, state => {
    (conversion, saved_choices) = sessions.load_with_choices(state, access.viewer_for(caller), id)
    var list = DecisionList { edition: state.latest_edition() }
    for stem, answer in conversion.decisions.stems {
      match answer {
        :spelled(decision) => {
          is_reopened = decision.is_reopened(conversion.book, stem)
          list.answers.push(AnswerView { stem, latin: decision.latin, is_reopened })
        }
        :not_a_stem => list.not_stems.push(stem)
      }
    }

    list.choices = choice_views(conversion, saved_choices)
    list
  })
}

pub fn choice_views(conversion: Conversion, saved_choices: [SavedChoice]) -> List<ChoiceView> {
  claim every saved in saved_choices {
    any view in result { view.at == saved.at and view.latin == saved.latin }
  }

  saved_choices.map(saved => {
    is_reopened = not saved.is_replaced
      and conversion.decisions.choices[saved.word.start].is_reopened(
        conversion.book,
        conversion.document.written(saved.word),
      )

    written = characters.text_of(conversion.document.chars[saved.at..saved.word.end])
    ChoiceView { at: saved.at, written, latin: saved.latin, is_reopened }
  })
}
