// The routes by which linguists read the entries that editors have sent, and rule on them.
import error
import json { Json }
import server/http { Request, Response, Staff }
import server/private_rows
import server/verbs { Verbs }
import ./access { Inbox }
import ./decisions { Decision }
import ./editions
import ./pool { Offer, PooledStem }
import ./proposals { Status }
import ./review { PageSize }
import ./rulebook { Rulebook }
import ./rulings { Pair, Ruling }
import ./state { database, Edition, State }

pub fn add_routes(edit router: http.Router<Text>) {
  // So no title, text, answer or choice can be read here.
  claim never uses private_rows.read_as

  router.read("GET /proposals", list)

  // This leaves room for the largest ruling, with each letter as a \u escape.
  router.with(http.Options { max_body: 12 << 20, cpu: 5s }, group => {
    group.write("POST /rulings", rule)
  })
}

// Many sessions send the same answer for a common stem, so each different one is judged just once.
fn waiting_offers(inbox: Inbox, book: Rulebook, stem: Str) -> List<Offer> {
  reasons = inbox.reasons(stem)
  var offers = inbox.offers(stem), judged = Map<Decision, Status>()
  offers.retain(Offer { sent, .. } => {
    judged.get_or_insert_by(sent.decision(), () => sent.status(book, stem, reasons)) is :waiting
  })

  offers
}

data Wanted is http.Query { from: Int = 0, limit: PageSize = 100 }

data StemPage { edition: Int, stems: List<PooledStem> = [], next: Int? = none }
StemPage is Json { writes_null = true }

fn list(linguist: Staff<Text>, request: Request, wanted: Wanted) -> StemPage {
  members = database.members()
  database.read(request, state => {
    page_of(state, access.inbox_for(state, members, linguist), wanted)
  })
}

// Only the page's own stems are pooled, since all the forms that wait might not fit in memory.
fn page_of(state: State, inbox: Inbox, wanted: Wanted) -> StemPage {
  var page = StemPage { edition: state.latest_edition() }
  if page.edition == 0 { return page }

  book = editions.latest_rulebook(state)
  for place, stem in waiting_stems(inbox, book) {
    if place < wanted.from { continue }
    if page.stems.size == wanted.limit { return StemPage { ..page, next: place } }
    page.stems.push(pool.of_stem(book, stem, waiting_offers(inbox, book, stem)))
  }

  page
}

// The most occurrences come first, and ties go by code points.
fn waiting_stems(inbox: Inbox, book: Rulebook) -> List<Text> {
  var totals = Map<Text, Int>()
  for stem in inbox.stems() {
    offers = waiting_offers(inbox, book, stem)
    if not offers.is_empty() { totals[stem] = pool.occurrences(offers) }
  }

  totals.keys().sorted_by(stem => (-totals[stem], stem[..]))
}

data Ruled is Json { edition: Int }

// It's checked and saved in one change, so no entry can be taken back or ruled on in between.
fn rule(linguist: Staff<Text>, request: Request, new: Ruling) -> Response {
  database.write(request, linguist, (state, tx) => {
    editions.check_latest(state, new.edition)
    book = editions.latest_rulebook(state)
    ruling = new.standard(book)
    ruling.check()
    check_waiting(access.inbox_for(state, tx.members, linguist), book, ruling.pairs())

    apply(edit state, ruling, tx.now)
    http.json_of(200, Ruled { edition: state.latest_edition() })
  })
}

fn check_waiting(inbox: Inbox, book: Rulebook, pairs: [Pair]) {
  for pair in pairs {
    offers = waiting_offers(inbox, book, pair.cyrillic)
    if not offers.any(it => proposals.standard(book, pair.cyrillic, it.sent.latin) == pair.latin) {
      refusal = error.conflict("isn't waiting for a ruling", code: "not_waiting")
      fail error.with_field(refusal, pair.field)
    }
  }
}

fn apply(edit state: State, ruling: Ruling, now: Moment) {
  claim if ruling.adopt.is_empty() { succeeds and identical(state.editions, (old state).editions) }
  claim if succeeds and not ruling.adopt.is_empty() {
    latest = (old state).latest_edition()
    (old state).editions.row(latest) is some(before)
      and state.editions.row(latest + 1) is some(after)
      and rulings.adopts(before.rules, ruling.adopt, after.rules)
  }

  claim if succeeds {
    every pair in ruling.decline { state.declined.row((pair.cyrillic, pair.latin)) is not none }
  }

  for pair in ruling.decline { state.decline(pair.cyrillic, pair.latin, pair.reason) }
  if ruling.adopt.is_empty() { return }

  rules = rulings.with_adopted(editions.latest_rules(state), ruling.adopt)
    else fail error.conflict("that would make over 20,000 exceptions", code: "too_many_exceptions")

  state.add_edition(state.latest_edition() + 1, Edition { published_at: now, rules })
}
