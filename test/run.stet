// Checks the built server on real sockets and files. It's run in an empty folder, with the
// program's path in PROGRAM, a free port in PORT, and its address in URL.
import exec
import json { Json }
import settings
import web

data Login is Json { name: Text, password: Text }
data Joined is Json { token: Text }
data NewSession is Json { title: Text, text: Text, protected_passages: List<Text> }
data Session is Json { id: Text }
data Question is Json { stem: Text, settles: Int }
data NextQuestion is Json { question: Question? }
data Answer is Json { edition: Int, latin: Text }
data Converted is Json { is_final: Bool, text: Text }
data NewProposal is Json { edition: Int }
data Ruled is Json { edition: Int }
data Pooled is Json { cyrillic: Text, occurrences: Int }
data Proposals is Json { edition: Int, stems: List<Pooled> }
data Pair is Json { cyrillic: Text, latin: Text, reason: Text? = none }
data Ruling is Json { edition: Int, adopt: List<Pair>, decline: List<Pair> }

const rules: [u8] = embed "../rules/sample.json"
const largest_document = 2_000_000  // bytes
const most_passages = 200
const most_pairs = 1000

// The i that ends кісi is Latin.
const cyrillic =
  "Біз Абаймен циркке бардық. Цирк «цирк» емес, 12,5 кісi.\n" + "АЗИЯда ХІХғ.,“- ел” №5\"ат\"\n"

const latin =
  "Bız Abaymen sirkke bardyq. Sirk «цирк» emes, 12,5 kısı.\n" + "AZİAda ХІХğ.,“- ел” №5\"ат\"\n"

// Starts the server, and waits until it says that it's ready.
fn start() -> exec.Child {
  program = settings.program("PROGRAM") else panic("PROGRAM isn't set")
  admin: List<exec.EnvVar> = [
    exec.EnvVar { name: "ADMIN_NAME", value: "chief" },
    exec.EnvVar { name: "ADMIN_PASSWORD", value: "a long password" },
  ]

  options = exec.Start {
    output: :pipe,
    error: :inherit,
    settings: admin,
    overrides: exec.any_environment(),
  }

  :started(server) = exec.start(program, options) else panic("the server didn't start")
  if Exec.stream(server, :output)?.next() is none { panic("the server didn't start") }
  server
}

fn put(api: web.Client, path: Url, body: [u8]) {
  _ = api.request(path, web.Request { method: "PUT", body: :bytes("application/json", body) })
}

fn send_glossary(api: web.Client, id: Str) {
  put(api, "/sessions/{id}/proposal", json.encode(NewProposal { edition: 1 }))
}

// Sends as many entries as a ruling may have, each as long as it may be, and rules on them all.
fn make_largest_ruling(api: web.Client) {
  digits = "бгджзклмпр".char_list()
  stems = List.filled_by(most_pairs, number => {
    number.zero_pad(3).bytes.map(digit => "{digits[Int(digit - '0')]}").join("") + "ц".repeat(97)
  })

  // Each answer converts its whole document, so small sessions make this much quicker.
  spelling = "ü".repeat(400)
  for some_stems in stems.chunks(10) {
    new = NewSession { title: "Terms", text: some_stems.join(" "), protected_passages: [] }
    id = api.post_json<Session>("/sessions", json.encode(new)).id
    for stem in some_stems {
      put(api, "/sessions/{id}/stems/{stem}", json.encode(Answer { edition: 1, latin: spelling }))
    }

    send_glossary(api, id)
  }

  pairs = stems.map(stem => Pair { cyrillic: stem, latin: spelling })
  decline = pairs[500..].map(pair => Pair { ..pair, reason: "ж".repeat(500) })
  ruling = Ruling { edition: 1, adopt: pairs[..500], decline }
  _ = api.post_json<Ruled>("/rulings", json.encode(ruling))
}

// Takes the largest document through a session and a proposal, and makes the largest ruling, with a
// kill before the results are read.
fn main() {
  url = settings.url("URL") else panic("URL isn't set")
  var api = web.Client { site: web.site(url) }, server = start()
  login = Login { name: "chief", password: "a long password" }
  token = api.post_json<Joined>("/login", json.encode(login)).token
  api.auth = web.bearer_from_secret(copy token, url)
  put(api, "/rules/1", rules)

  // It ends with as many passages as a session may list, each typed another way.
  protected_passages = List.filled_by(most_passages, number => "Ата заң {number}.")
  passages = protected_passages.join("\n").replace("Ата заң", "Ата\u{A0}за\u{AD}ң")
  room = largest_document - passages.size
  (lines, ending) = (room / cyrillic.size, passages + " ".repeat(room % cyrillic.size))
  new = NewSession { title: "Decree", text: cyrillic.repeat(lines) + ending, protected_passages }
  id = api.post_json<Session>("/sessions", json.encode(new)).id

  for (stem, spelling, per_line) in [("цирк", "sirk", 2), ("Абай", "Abay", 1)] {
    asked = api.get_json<NextQuestion>("/sessions/{id}/question").question
    if asked != Question { stem, settles: per_line * lines } { panic("the wrong question came") }
    put(api, "/sessions/{id}/stems/{stem}", json.encode(Answer { edition: 1, latin: spelling }))
  }

  put(api, "/sessions/{id}/occurrences/0", json.encode(Answer { edition: 1, latin: "Bız" }))
  send_glossary(api, id)
  make_largest_ruling(api)
  _ = exec.stop(server, :kill, 0s)
  server = start()
  converted = api.get_json<Converted>("/sessions/{id}/document")
  if converted != Converted { is_final: true, text: latin.repeat(lines) + ending } {
    panic("the converted document is wrong")
  }

  stems = [
    Pooled { cyrillic: "цирк", occurrences: 2 * lines },
    Pooled { cyrillic: "Абай", occurrences: lines },
  ]

  if api.get_json<Proposals>("/proposals") != Proposals { edition: 2, stems } {
    panic("the wrong entries are waiting")
  }

  for route in ["glossary", "decisions", "occurrences", "proposal"] {
    _ = api.get("/sessions/{id}/{route}")
  }

  if exec.stop(server, :term, 10s) is not :exited(0) { panic("the server didn't stop cleanly") }
}
