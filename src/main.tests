// Starts the real server on a simulated network, disk and clock, and tests all its routes at once.
// The tests of each subject are in scenes/.
import json
import server/access_test { Customer }
import server/request_search
import server/scenarios
import ./letters { LetterRule }
import ./rulebook { CapitalRule, Exception, Rules, SuffixRule, SuffixTable }
import ./samples { sample_rules }
import ./scenes/client {
  answer, choose, log_in, publish, rule, rule_out, send, sign_up, start_session, stem_path,
}

// Starts the server, with the sample rules published as its first edition.
pub fn with_server(scene: fn()) {
  with_no_rules(() => {
    expect publish(log_in("chief"), 1, sample_rules()).status() == 201
    scene()
  })
}

// For a scene that runs many times or keeps every reply, which the sample rules would make too
// much.
pub fn with_few_rules(scene: fn()) {
  with_no_rules(() => {
    expect publish(log_in("chief"), 1, few_rules("k")).status() == 201
    scene()
  })
}

// Rules that have one of everything, and spell к as given.
pub fn few_rules(k: Str) -> Rules {
  suffixes = [SuffixRule { cyrillic: "ға", after: "о", latin: "ga" }]
  Rules {
    name: "few",
    letters: [LetterRule { cyrillic: "к", latin: [k] }],
    capitals: [CapitalRule { small: "i", capital: "İ" }],
    suffix_tables: [SuffixTable { name: "case", suffixes }],
    exceptions: [Exception { cyrillic: "цех", latin: "seh" }],
  }
}

pub fn with_no_rules(scene: fn()) {
  scenarios.run(main, settings: ["ADMIN_NAME=chief", "ADMIN_PASSWORD=chief password"], scene)
}

// The tests below find each route by themselves, and copy the requests that this sends.
fn set_up_customer(name: Str) -> Customer {
  (editor, spare, chief) = (sign_up(name), log_in(name), log_in("chief"))
  expect chief.put("/linguists/{name}", "").status() == 204
  expect chief.delete("/linguists/{name}").status() == 204

  path = start_session(editor, "Цирк пен цирктер, {name} цех фотоға.", ["пен"])
  edition = editor.get(path).int_at("edition")
  spelled =
    json.object().put("edition", edition).put("latin", name).put("not_a_stem", false).finish()
  expect editor.put(stem_path(path, "цех"), spelled).status() == 204
  expect choose(editor, path, 0, name, edition).status() == 204
  expect rule_out(editor, path, "фото", edition).status() == 204
  expect send(editor, path, ["цех"], edition).status() == 204
  expect rule(chief, decline: ["цех {name}"], edition: edition).status() == 200
  Customer {
    people: [editor],
    leavers: [(spare, spare.new_request("POST", "/logout", ""))],
    staff: [chief],
    staff_only: ["PUT /rules/:edition", "/linguists/*", "GET /proposals", "POST /rulings"],
  }
}

test "each route keeps editors apart" with scenarios {
  set_time_limit(5m)
  access_test.run(with_server, set_up_customer, [
    :shared("GET /rules"),
    :shared("GET /rules/:edition"),
  ])
}

// The access test can't use this, since it would take the edition's number for a leak.
fn set_up_with_new_rules(name: Str) -> Customer {
  customer = set_up_customer(name)
  (editor, chief) = (customer.people[0], customer.staff[0])
  path = "/sessions/{editor.get("/sessions").text_at("sessions.0.id")}"
  edition = editor.get(path).int_at("edition") + 1
  expect publish(chief, edition, few_rules("c".repeat(edition))).status() == 201
  expect editor.get("{path}/decisions").json_at("choices.0.is_reopened") == "true"
  expect answer(editor, path, "цех", "{name}s", edition).status() == 204
  expect choose(editor, path, 9, name, edition).status() == 204
  expect send(editor, path, edition: edition).status() == 204
  customer
}

test "no sequence of requests breaks a rule" (seed: request_search.Seed) with scenarios {
  set_time_limit(5m)
  request_search.run(with_server, seed, set_up_with_new_rules)
}
