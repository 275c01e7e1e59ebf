// The routes by which linguists read the entries that editors have sent.
import json { Json }
import server/http { Request, Staff }
import server/verbs { Verbs }
import ./access { Inbox }
import ./editions
import ./pool { Offer, PooledStem }
import ./review { PageSize }
import ./rulebook { Rulebook }
import ./state { database, State }

pub fn add_routes(edit router: http.Router<Text>) { router.read("GET /proposals", list) }

fn waiting_offers(inbox: Inbox, book: Rulebook, stem: Str) -> List<Offer> {
  inbox.offers(stem).filter(offer => offer.sent.status(book, stem) is :waiting)
}

data Wanted is http.Query { from: Int = 0, limit: PageSize = 100 }

data StemPage { edition: Int, stems: List<PooledStem> = [], next: Int? = none }
StemPage is Json { writes_null = true }

fn list(linguist: Staff<Text>, request: Request, wanted: Wanted) -> StemPage {
  members = database.members()
  database.read(request, state => {
    page_of(state, access.inbox_for(state, members, linguist), wanted)
  })
}

// Only the page's own stems are pooled, since all the forms that wait might not fit in memory.
fn page_of(state: State, inbox: Inbox, wanted: Wanted) -> StemPage {
  var page = StemPage { edition: state.latest_edition() }
  if page.edition == 0 { return page }

  book = editions.latest_rulebook(state)
  for place, stem in waiting_stems(inbox, book) {
    if place < wanted.from { continue }
    if page.stems.size == wanted.limit { return StemPage { ..page, next: place } }
    page.stems.push(pool.of_stem(book, stem, waiting_offers(inbox, book, stem)))
  }

  page
}

// The most occurrences come first, and ties go by code points.
fn waiting_stems(inbox: Inbox, book: Rulebook) -> List<Text> {
  var totals = Map<Text, Int>()
  for stem in inbox.stems() {
    offers = waiting_offers(inbox, book, stem)
    if not offers.is_empty() { totals[stem] = pool.occurrences(offers) }
  }

  totals.keys().sorted_by(stem => (-totals[stem], stem[..]))
}
