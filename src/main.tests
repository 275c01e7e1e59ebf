// These tests run the real server on a simulated network, disk and clock.
import json
import tasks
import server/access_test { Customer }
import server/request_search
import server/scenarios { Reply, TestClient, anonymous }
import server/two_worlds
import ./letters { LetterRule }
import ./rulebook { CapitalRule, Exception, Rules, SuffixRule, SuffixTable }
import ./samples { sample_rules }
import ./scenes/client {
  NewSession, answer, answer_each, choose, listed, log_in, path_of, post_session, publish, rule,
  rule_out, send, sign_up, start_session, stem_path,
}

// Starts the server, with the sample rules published as its first edition.
pub fn with_server(scene: fn()) {
  with_no_rules(() => {
    expect publish(log_in("chief"), 1, sample_rules()).status() == 201
    scene()
  })
}

// `two_worlds` keeps every reply, and the sample rules would make that too much.
pub fn with_few_rules(scene: fn()) {
  with_no_rules(() => {
    expect publish(log_in("chief"), 1, few_rules("k")).status() == 201
    scene()
  })
}

// Rules that have one of everything, and spell к as given.
pub fn few_rules(k: Str) -> Rules {
  suffixes = [SuffixRule { cyrillic: "ға", after: "о", latin: "ga" }]
  Rules {
    name: "few",
    letters: [LetterRule { cyrillic: "к", latin: [k] }],
    capitals: [CapitalRule { small: "i", capital: "İ" }],
    suffix_tables: [SuffixTable { name: "case", suffixes }],
    exceptions: [Exception { cyrillic: "цех", latin: "seh" }],
  }
}

pub fn with_no_rules(scene: fn()) {
  scenarios.run(main, settings: ["ADMIN_NAME=chief", "ADMIN_PASSWORD=chief password"], scene)
}

// The tests below find each route by themselves, and copy the requests that this sends.
fn set_up_customer(name: Str) -> Customer {
  (editor, spare, chief) = (sign_up(name), log_in(name), log_in("chief"))
  expect chief.put("/linguists/{name}", "").status() == 204
  expect chief.delete("/linguists/{name}").status() == 204

  path = start_session(editor, "Цирк пен цирктер, {name} цех фотоға.", ["пен"])
  edition = editor.get(path).int_at("edition")
  spelled =
    json.object().put("edition", edition).put("latin", name).put("not_a_stem", false).finish()
  expect editor.put(stem_path(path, "цех"), spelled).status() == 204
  expect choose(editor, path, 0, name, edition).status() == 204
  expect rule_out(editor, path, "фото", edition).status() == 204
  expect send(editor, path, ["цех"], edition).status() == 204
  expect rule(chief, decline: ["цех {name}"], edition: edition).status() == 200
  Customer {
    people: [editor],
    leavers: [(spare, spare.new_request("POST", "/logout", ""))],
    staff: [chief],
    staff_only: ["PUT /rules/:edition", "/linguists/*", "GET /proposals", "POST /rulings"],
  }
}

test "each route keeps editors apart" with scenarios {
  set_time_limit(5m)
  access_test.run(with_server, set_up_customer, [
    :shared("GET /rules"),
    :shared("GET /rules/:edition"),
  ])
}

// The access test can't use this, since it would take the edition's number for a leak.
fn set_up_with_new_rules(name: Str) -> Customer {
  customer = set_up_customer(name)
  (editor, chief) = (customer.people[0], customer.staff[0])
  path = "/sessions/{editor.get("/sessions").text_at("sessions.0.id")}"
  edition = editor.get(path).int_at("edition") + 1
  expect publish(chief, edition, few_rules("c".repeat(edition))).status() == 201
  expect editor.get("{path}/decisions").json_at("choices.0.is_reopened") == "true"
  expect answer(editor, path, "цех", "{name}s", edition).status() == 204
  expect choose(editor, path, 9, name, edition).status() == 204
  expect send(editor, path, edition: edition).status() == 204
  customer
}

test "no sequence of requests breaks a rule" (seed: request_search.Seed) with scenarios {
  set_time_limit(5m)
  request_search.run(with_server, seed, set_up_with_new_rules)
}

// Ann's secret is a whole session, with an answer and a choice.
fn work_in_secret(ann: TestClient) -> Reply {
  created = post_session(ann, NewSession { title: "Secret", text: "цирк цех" })
  path = path_of(created)
  expect answer(ann, path, "цирк", "secret").status() == 204
  expect choose(ann, path, 5, "hidden").status() == 204
  created
}

test "nobody else can tell that an editor has a session, not even the admin" with scenarios {
  set_time_limit(5m)
  two_worlds.run(with_few_rules, worlds => {
    (ann, bo, chief) = (sign_up("ann"), sign_up("bo"), log_in("chief"))
    own = start_session(bo, "цирк цех")
    secret = worlds.secretly(owner: ann, outsiders: [bo, chief, anonymous()], () => {
      work_in_secret(ann)
    })

    // A write's edition, stem and position have to agree, so the test can't make these up.
    for path in [path_of(secret), own, start_session(bo, "цирк цех")] {
      _ = bo.get("{path}/question")
      for edition in [2, 1] {
        _ = answer(bo, path, "цирк", "sirk", edition)
        _ = choose(bo, path, 5, "sehqa", edition)
      }

      _ = send(bo, path)
      _ = rule(bo, ["цирк secret"])
      _ = bo.delete(stem_path(path, "цирк"))
      _ = bo.delete("{path}/occurrences/5")
    }

    _ = rule(chief, ["цирк secret"])
    _ = publish(chief, 2, few_rules("c"))
  })
}

// The entry for цирк is the same whatever `secret` is, and nothing else in the session is.
fn send_one_entry(ann: TestClient, secret: Str, word: Str) -> Reply {
  created = post_session(ann, NewSession { title: secret, text: "{word} цирк, {secret} фото" })
  path = path_of(created)
  answer_each(ann, path, [("цирк", "sirk"), (word, secret), ("фото", secret)])
  expect send(ann, path).status() == 204 and choose(ann, path, 0, secret).status() == 204
  expect send(ann, path, ["цирк"]).status() == 204
  created
}

test "a linguist learns nothing of a session but the entries that stay sent" with scenarios {
  set_time_limit(5m)
  two_worlds.run(with_few_rules, worlds => {
    (ann, chief) = (sign_up("ann"), log_in("chief"))
    _ = worlds.secretly_either(
      owner: ann,
      outsiders: [chief],
      () => send_one_entry(ann, "secret", "вагон"),
      () => send_one_entry(ann, "hidden", "ат"),
    )

    expect listed(chief) == ["цирк sirk 1 1"]
    for pair in ["фото secret", "вагон secret"] { _ = rule(chief, [pair]) }
  })
}

test "the ids of sessions that start together don't count each other" with scenarios {
  with_few_rules(() => {
    editors = ["ann", "bo", "cy"].map(name => sign_up(name))
    paths = tasks.map_index(3, i => start_session(editors[i], "цирк"))
    expect Set.of(paths.map<Text>(path => path.trim_prefix("/sessions/")[..8])).size == 3
  })
}
