// The routes by which an editor sees what's left to decide, and what has been decided.
import json { Json }
import server/http { Request, SignedIn }
import server/verbs { Verbs }
import ./access
import ./conversion { Conversion, Doubt, Occurrence, Source }
import ./sentences
import ./sessions
import ./state { database }

pub fn add_routes(edit router: http.Router<Text>) {
  router.read("GET /sessions/:id/occurrences", list_occurrences)
}

// `at` and `sentence_at` count characters from the start of the document.
data OccurrenceView is Json {
  at: Int,
  written: Text,
  spelling: Text,
  source: Source,
  is_open: Bool,
  doubt: Doubt?,
  stems: List<Text>,
  sentence: Text,
  sentence_at: Int,
}

fn occurrence_view(conversion: Conversion, occurrence: Occurrence) -> OccurrenceView {
  form = conversion.forms[occurrence.form]
  verdict = conversion.verdict(occurrence)
  sentence = sentences.around(conversion.document.chars, occurrence.word)
  OccurrenceView {
    at: occurrence.word.start,
    written: form.written,
    spelling: verdict.spelling,
    source: verdict.source,
    is_open: verdict.is_open,
    doubt: occurrence.doubt,
    stems: form.readings.map(reading => reading.stem),
    sentence: sentence.text,
    sentence_at: sentence.start,
  }
}

type PageSize = Int where 1 <= it <= 1000

data Wanted is http.Query {
  stem: Text? = none,
  only_open: Bool = false,
  from: Int = 0,
  limit: PageSize = 100,
}

data OccurrencePage { occurrences: List<OccurrenceView>, next: Int? }
OccurrencePage is Json { writes_null = true }

fn list_occurrences(
  caller: SignedIn<Text>,
  request: Request,
  id: Str,
  wanted: Wanted,
) -> OccurrencePage {
  database.read(request, state => {
    conversion = sessions.load(state, access.viewer_for(caller), id)
    matching = conversion.occurrences.filter(it => is_wanted(conversion, it, wanted))
    OccurrencePage {
      occurrences: matching.first_items(wanted.limit).map(it => occurrence_view(conversion, it)),
      next: matching.get(wanted.limit)?.word.start,
    }
  })
}

fn is_wanted(conversion: Conversion, occurrence: Occurrence, wanted: Wanted) -> Bool {
  if occurrence.word.start < wanted.from { return false }
  if wanted.only_open and not conversion.verdict(occurrence).is_open { return false }
  stem = wanted.stem else return true
  conversion.forms[occurrence.form].has_stem(stem)
}
