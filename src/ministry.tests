// A slow model of proposals and rulings across several sessions, which calls none of the real
// logic. scenes/ministry_model.tests runs the server beside it.
import json
import ./glossary { Usage }
import ./pool { PooledSpelling, PooledStem }
import ./rulebook { Exception, Rules }
import ./samples { sample_rules, with_letter }

// The stems are in the order of their code points.
pub table Stem | text: Str | suffixed: Str | ending: Str {
  name         | "Абай"    | "Абайға"      | "ğa"
  shop         | "цех"     | "цехқа"       | "qa"
  circus       | "цирк"    | "циркке"      | "ke"
}

// How a spelling is typed, how that reads, and how it reads for a name.
pub table Typed | text: Str   | reads: Str | as_name: Str {
  plain         | "q"         | "q"        | "Q"
  capital       | "Q"         | "Q"        | "Q"
  composed      | "\u{FC}q"   | "\u{FC}q"  | "\u{DC}q"
  accent_apart  | "u\u{308}q" | "\u{FC}q"  | "\u{DC}q"
}

pub data Spelled { stem: Stem, typed: Typed }

fn Spelled.reads(self) -> Text {
  if @stem is :name { @typed.as_name } else { @typed.reads }
}

// A session, with how often its text has each stem bare and with its suffix.
pub table Desk | editor: Str | bare: List<Int> | suffixed: List<Int> {
  first        | "ann"       | [1, 1, 1]       | [0, 0, 1]
  second       | "ann"       | [0, 2, 1]       | [1, 1, 0]
  third        | "bo"        | [1, 1, 0]       | [1, 0, 2]
}

pub fn Desk.text(self) -> Text {
  Stem.all
    .map(stem => {
      "{stem.text} ".repeat(@bare[Int(stem)]) + "{stem.suffixed} ".repeat(@suffixed[Int(stem)])
    })
    .join("")
}

fn Desk.count(self, stem: Stem) -> Int { @bare[Int(stem)] + @suffixed[Int(stem)] }

// `said` is what the rules said of the stem when it was answered.
pub data Answered { typed: Typed, said: Text, is_sent: Bool = false }

pub data Ministry {
  edition: Int = 1,
  respells_ts: Bool = false,
  exceptions: Map<Stem, Text> = Map(),
  answers: Map<(Desk, Stem), Answered> = Map(),
  declined: Set<(Stem, Text)> = Set(),
}

pub fn Ministry.rules(self) -> Rules {
  var rules = if @respells_ts { with_letter("ц", ["c"]) } else { sample_rules() }
  for stem, latin in @exceptions {
    rules.exceptions.push(Exception { cyrillic: stem.text, latin })
  }

  rules
}

pub fn Ministry.publish(edit self, respells_ts: Bool, exception: Spelled?) {
  @edition += 1
  @respells_ts = respells_ts
  @exceptions = Map()
  if exception is some(listed) { @exceptions[listed.stem] = listed.reads() }
}

fn Ministry.said(self, stem: Stem) -> Text {
  @exceptions.get(stem) else if @respells_ts and stem is not :name { "new" } else { "old" }
}

pub fn Ministry.answer(edit self, desk: Desk, spelled: Spelled) {
  @answers[(desk, spelled.stem)] = Answered { typed: spelled.typed, said: @said(spelled.stem) }
}

fn Ministry.status(self, stem: Stem, answer: Answered) -> Str {
  reads = Spelled { stem, typed: answer.typed }.reads()
  if @exceptions.get(stem) == reads { return "adopted" }
  if @declined.has((stem, reads)) { return "declined" }
  if answer.said != @said(stem) { "reopened" } else { "waiting" }
}

fn Ministry.is_in_glossary(self, desk: Desk, stem: Stem) -> Bool {
  answer = @answers.get((desk, stem)) else return false
  answer.said == @said(stem) and @status(stem, answer) != "adopted"
}

// Returns the reply's status, as `rule` does.
pub fn Ministry.send(edit self, desk: Desk, stems: List<Stem>?) -> Int {
  glossary = Stem.all.filter(stem => @is_in_glossary(desk, stem))
  chosen = stems else glossary
  if not chosen.all(stem => glossary.has(stem)) { return 400 }
  for stem in Stem.all {
    if edit @answers.get((desk, stem)) is some(answer) { answer.is_sent = chosen.has(stem) }
  }

  204
}

pub fn Ministry.followed(self, desk: Desk) -> List<Text> {
  var lines = List<Text>()
  for stem in Stem.all.sorted_by(stem => -desk.count(stem)) {
    answer = @answers.get((desk, stem)) else continue
    if answer.is_sent {
      lines.push("{stem.text} {answer.typed.text} {@status(stem, answer)}")
    }
  }

  lines
}

// The sessions in which the spelling waits.
fn Ministry.senders(self, spelled: Spelled) -> List<Desk> {
  Desk.all.filter(desk => {
    answer = @answers.get((desk, spelled.stem)) else return false
    answer.is_sent
      and @status(spelled.stem, answer) == "waiting"
      and Spelled { ..spelled, typed: answer.typed }.reads() == spelled.reads()
  })
}

pub fn Ministry.rule(edit self, adopt: [Spelled], decline: [Spelled]) -> Int {
  pairs = adopt + decline
  is_repeated = Set.of(pairs.map(it => (it.stem, it.reads()))).size < pairs.size
    or Set.of(adopt.map(it => it.stem)).size < adopt.size
  if pairs.is_empty() or is_repeated { return 400 }
  if pairs.any(it => @senders(it).is_empty()) { return 409 }

  for it in adopt { @exceptions[it.stem] = it.reads() }
  for it in decline { @declined.add((it.stem, it.reads())) }
  if not adopt.is_empty() { @edition += 1 }
  200
}

// The list's stems as JSON. Each level starts in the order of code points, which a sort keeps for
// ties.
pub fn Ministry.listed(self) -> Text {
  stems = Stem.all.map(stem => {
    by_reading = Map.of(Typed.all, typed => (Spelled { stem, typed }.reads(), typed))
    spellings = by_reading.keys()
      .sorted()
      .map(reads => @pooled(Spelled { stem, typed: by_reading[reads] }))
      .filter(it => it.editors > 0)

    PooledStem {
      cyrillic: stem.text,
      exception: @exceptions.get(stem),
      occurrences: spellings.sum(it => it.occurrences),
      spellings: spellings.sorted_by(it => -it.occurrences),
    }
  })

  json.encode(stems.filter(it => it.occurrences > 0).sorted_by(it => -it.occurrences))
}

fn Ministry.pooled(self, spelled: Spelled) -> PooledSpelling {
  (stem, latin, desks) = (spelled.stem, spelled.reads(), @senders(spelled))
  (bare, suffixed) = (desks.sum(it => it.bare[Int(stem)]), desks.sum(it => it.suffixed[Int(stem)]))
  forms = [
    Usage { cyrillic: stem.text, latin, occurrences: bare },
    Usage { cyrillic: stem.suffixed, latin: latin + stem.ending, occurrences: suffixed },
  ]

  PooledSpelling {
    latin,
    editors: ["ann", "bo"].count(name => desks.any(desk => desk.editor == name)),
    occurrences: bare + suffixed,
    forms: forms.filter(it => it.occurrences > 0).sorted_by(it => -it.occurrences),
  }
}
