// The routes by which linguists publish the official rules, and everyone reads them. Each change of
// the rules is a new edition, and the latest applies to every session.
import error
import json { Json }
import server/http { Created, Reply, Request, Response, SignedIn, Staff }
import server/verbs { Verbs }
import ./rulebook { Rulebook, Rules }
import ./state { database, Edition, State }

pub fn add_routes(edit router: http.Router<Text>) {
  router.read("GET /rules", show_latest)
  router.read("GET /rules/:edition", show)
  router.with(http.Options { max_body: 4 << 20, cpu: 2s }, group => {
    group.write("PUT /rules/:edition", publish)
  })
}

fn published(state: State, number: Int) -> Edition {
  state.edition(number) else panic("a session came before any rules")
}

pub fn latest_rules(state: State) -> Rules { published(state, state.latest_edition()).rules }

pub fn latest_rulebook(state: State) -> Rulebook { rulebook_of(latest_rules(state)) }

// The rules that were in force at that time, or the first if a clock was set back.
pub fn rulebook_at(state: State, time: Moment) -> Rulebook {
  later = List.filled_by(state.latest_edition() - 1, index => index + 2)
  number = 1 + later.partition_point(it => published(state, it).published_at <= time)
  rulebook_of(published(state, number).rules)
}

fn rulebook_of(rules: Rules) -> Rulebook {
  Rulebook(rules) catch _ { panic("bad rules were published") }
}

// Until rules are first published, no edition is the latest.
pub fn check_latest(state: State, edition: Int) {
  if edition != state.latest_edition() or edition == 0 {
    fail error.conflict("that isn't the latest edition of the rules", code: "rules_changed")
  }
}

data EditionView is Json { edition: Int, published_at: Moment, rules: Rules }

fn view_of(state: State, edition: Int) -> EditionView {
  Edition { published_at, rules } = error.found(state.edition(edition))
  EditionView { edition, published_at, rules }
}

fn show_latest(_: SignedIn<Text>, request: Request) -> EditionView {
  database.read(request, state => view_of(state, state.latest_edition()))
}

fn show(_: SignedIn<Text>, request: Request, edition: Int) -> EditionView {
  database.read(request, state => view_of(state, edition))
}

data Published is Json { edition: Int, published_at: Moment }

// The linguist names the edition, so of two who start from the same one, the second is refused and
// can't undo the first's changes unawares.
fn publish(linguist: Staff<Text>, request: Request, edition: Int, rules: Rules) -> Response {
  request.compute(() => check(rules))
  database.write(request, linguist, (state, tx) => {
    if edition != state.latest_edition() + 1 {
      fail error.conflict("that isn't the next edition's number", code: "not_next_edition")
    }

    state.add_edition(edition, Edition { published_at: tx.now, rules })
    Created(Published { edition, published_at: tx.now }).respond()
  })
}

fn check(rules: Rules) {
  _ = Rulebook(rules) catch bad {
    refusal = match bad.fault {
      :repeated => error.bad_request("repeats an earlier rule", code: "repeated_rule")
      :doubtful_suffix => error.bad_request(
        "has a doubtful letter, so it needs its own latin",
        code: "doubtful_suffix",
      )
    }

    fail error.with_field(refusal, bad.field)
  }
}
