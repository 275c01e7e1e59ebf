// Adopting and declining the entries that wait.
import json
import tasks
import server/scenarios { power_loss, start }
import ../main { few_rules, with_few_rules, with_no_rules }
import ../rulebook { Exception }
import ../samples { numbered_stem, sample_rules, with_exception, with_letter }
import ./client {
  Pair, answer, choose, final_text, followed, listed, log_in, publish, refusal_of, rule, send,
  sign_up, start_session, stem_path, text_of,
}
import ./senders { Senders, first_list, send_more, unruled, with_proposals, with_two_entries }

test "a ruling that's refused changes nothing" with scenarios {
  with_proposals(Senders { ann, chief, .. } => {
    expect rule(ann, ["цирк sirk"]).status() == 403
    expect rule(chief).status() == 400
    expect refusal_of(rule(chief, ["цирк sirk", "цирк tsirk"])) == "400 repeated_stem"
    for adopt in [["цирк sirk", "цех seh"], ["цирк sirk", "цирк sirk"], ["вагон vagon", "ат at"]] {
      expect refusal_of(rule(chief, adopt, edition: 2)) == "409 rules_changed"
    }

    for unsent in ["Ермеков Ermekov", "цех tseh", "цех Seh", "Цех Seh"] {
      refused = rule(chief, ["цирк sirk", unsent])
      expect refusal_of(refused) == "409 not_waiting" and refused.text_at("field") == "adopt[1]"
      declined = rule(chief, ["цирк sirk"], [unsent])
      expect refusal_of(declined) == "409 not_waiting" and declined.text_at("field") == "decline[0]"
    }

    expect refusal_of(rule(chief, ["цех seh"], ["цех seh"])) == "400 repeated_pair"
    expect refusal_of(rule(chief, decline: ["Абай abay", "Абай Abay"])) == "400 repeated_pair"

    expect chief.get("/rules").int_at("edition") == 1 and listed(chief) == first_list
  })
}

test "a ruling needs rules" with scenarios {
  with_no_rules(() => {
    expect refusal_of(rule(log_in("chief"), ["цирк sirk"], edition: each(0, 1)))
      == "409 rules_changed"
  })
}

test "an entry that's reopened or taken back can't be adopted" with scenarios {
  with_proposals(Senders { ann, chief, .. } => {
    expect ann.delete("/me").status() == 204
    expect refusal_of(rule(chief, ["цирк sirk"])) == "409 not_waiting"
    expect publish(chief, 2, with_letter("ц", ["c"])).status() == 201
    expect refusal_of(rule(chief, ["цирк tsirk"], edition: 2)) == "409 not_waiting"
  })
}

test "an entry keeps its counts until it's sent again, and an exception outlasts it"
    with scenarios {
  with_proposals(Senders { ann, anns, chief, .. } => {
    expect choose(ann, anns, 0, "Tsirk").status() == 204 and listed(chief) == first_list
    expect send(ann, anns, ["цирк", "цех"]).status() == 204
    expect listed(chief) == ["цех seh 2 2", "цирк sirk 1 1", "цирк tsirk 1 1"]

    expect rule(chief, ["цирк sirk"]).status() == 200
    expect text_of(ann, anns).starts_with("Tsirk keldı. Bız sirkke")
    expect ann.get("{anns}/document").json_at("is_final") == "false"

    expect ann.delete(anns).status() == 204 and listed(chief) == ["цех seh 1 1"]
    expect chief.get("/rules").json_at("rules") == json.encode(with_exception("цирк", "sirk"))
  })
}

test "pairs are adopted as they read, in their stems' places or at the end" with scenarios {
  with_proposals(senders => {
    Senders { ann, anns, bo, chief, .. } = senders
    second = send_more(senders)
    (name, word) = each(("Ermekov", "komp\u{FC}ter"), ("ermekov", "kompu\u{308}ter"))
    expect rule(chief, ["Ермеков {name}", "компьютер {word}"]).body == `{"edition":2}`

    var expected = with_exception("Ермеков", "Ermekov")
    expected.exceptions[0] = Exception { cyrillic: "компьютер", latin: "komp\u{FC}ter" }
    expect chief.get("/rules").json_at("rules") == json.encode(expected)
    expect followed(ann, anns)[1] == "Ермеков Ermekov adopted"
    expect followed(bo, second) == ["Ермеков ermekov adopted", "компьютер kompu\u{308}ter adopted"]
  })
}

test "a spelling that's too long with its accents composed can still be adopted" with scenarios {
  with_few_rules(() => {
    (ann, chief) = (sign_up("ann"), log_in("chief"))
    (path, latin) = (start_session(ann, "цирк"), "q" + "\u{344}".repeat(399))
    expect answer(ann, path, "цирк", latin).status() == 204 and send(ann, path).status() == 204
    expect listed(chief) == ["цирк {latin} 1 1"]
    expect rule(chief, ["цирк {latin}"]).status() == 200
    expect followed(ann, path) == ["цирк {latin} adopted"]
  })
}

test "a ruling that's repeated with its idempotency key gets the first reply" with scenarios {
  with_proposals(Senders { chief, .. } => {
    retrying = chief.with_header("idempotency-key", "k")
    for _ in 0..2 { expect rule(retrying, ["цирк sirk"]).body == `{"edition":2}` }
  })
}

test "a ruling adopts one pair and declines another, and outlasts a power cut" with scenarios {
  with_proposals(Senders { ann, anns, bo, bos, chief } => {
    ruled = rule(chief, ["цирк sirk"], ["цех seh"])
    expect ruled.status() == 200 and ruled.body == `{"edition":2}`
    if each(false, true) {
      power_loss()
      start([])
    }

    expect chief.get("/rules/2").json_at("rules") == json.encode(with_exception("цирк", "sirk"))
    expect listed(chief).is_empty()

    entries = ann.get("{anns}/proposal")
    expect entries.json_at("entries.0") == `{"cyrillic":"цирк","latin":"sirk","status":"adopted"}`
    expect entries.json_at("entries.1")
      == `{"cyrillic":"цех","latin":"seh","status":"declined","reason":"Write tseh."}`
    expect text_of(ann, anns) == "Sirk keldı. Bız sirkke bardyq. Ol Ermekovke seh berdı."
    expect ann.get("{anns}/document").json_at("is_final") == "true"

    expect followed(bo, bos) == ["цирк tsirk reopened", "цех seh declined"]
    expect bo.get("{bos}/question").text_at("question.stem") == "цирк"
    expect final_text(bo, start_session(bo, "циркте")) == "sirkte"
  })
}

test "declining publishes nothing, and holds until another spelling is sent" with scenarios {
  with_proposals(Senders { ann, anns, bo, bos, chief } => {
    expect rule(chief, decline: ["цех seh"]).body == `{"edition":1}`
    expect refusal_of(rule(chief, ["цех seh"])) == "409 not_waiting"
    expect ann.delete(anns).status() == 204 and send(bo, bos, List<Text>()).status() == 204
    expect send(bo, bos).status() == 204
    expect followed(bo, bos) == ["цирк tsirk waiting", "цех seh declined"]

    expect answer(bo, bos, "цех", "tseh").status() == 204
    expect followed(bo, bos) == ["цирк tsirk waiting"]
    expect send(bo, bos).status() == 204
    expect listed(chief) == ["цех tseh 1 1", "цирк tsirk 1 1"]
  })
}

test "a decline comes after an exception, and before a reopened answer" with scenarios {
  with_proposals(Senders { ann, anns, chief, .. } => {
    expect rule(chief, decline: ["цех seh"]).status() == 200
    expect publish(chief, 2, with_exception("цех", "seh")).status() == 201
    expect followed(ann, anns)[1] == "цех seh adopted"
    expect publish(chief, 3, with_letter("ц", ["c"])).status() == 201
    expect followed(ann, anns) == ["цирк sirk reopened", "цех seh declined"]
  })
}

test "a reason has 1 to 500 characters" with scenarios {
  with_proposals(Senders { chief, .. } => {
    for (size, status) in [(0, 400), (501, 400), (500, 200)] {
      pairs = [Pair { cyrillic: "цех", latin: "seh", reason: "ж".repeat(size) }]
      body = json.object().put("edition", 1).put("decline", pairs).finish()
      expect chief.post("/rulings", body).status() == status
    }
  })
}

test "a ruling that would make too many exceptions declines nothing either" with scenarios {
  set_time_limit(120s)
  with_proposals(Senders { chief, .. } => {
    var rules = sample_rules()
    rules.exceptions = List.filled_by(20_000, number => {
      Exception { cyrillic: numbered_stem(number), latin: "q" }
    })

    expect publish(chief, 2, rules).status() == 201
    expect refusal_of(rule(chief, ["цирк sirk"], ["цех seh"], 2)) == "409 too_many_exceptions"
    expect chief.get("/proposals").int_at("edition") == 2 and listed(chief) == first_list
  })
}

test "whatever fails, a ruling is whole or absent, and kept once acknowledged" with scenarios {
  set_time_limit(5m)
  with_two_entries((ann, path, chief) => {
    reply = simulate(() => rule(chief, ["цирк sirk"], ["фото foto"]))
    outcome = (chief.get("/rules").int_at("edition"), followed(ann, path))
    ruled_on: List<Text> = ["цирк sirk adopted", "фото foto declined"]
    expect outcome == (2, ruled_on) or (outcome == (1, unruled) and reply.end is not :status(200))
  })
}

test "of two rulings at once on the same pair, just one takes effect" with scenarios {
  with_two_entries((ann, path, chief) => {
    statuses = simulate(only: [], () => tasks.map_index(2, i => {
      reply = if i == 0 { rule(chief, ["цирк sirk"]) } else { rule(chief, decline: ["цирк sirk"]) }
      reply.status()
    }))

    expect (statuses, followed(ann, path)[0], chief.get("/rules").int_at("edition")) is (
      [200, 409],
      "цирк sirk adopted",
      2,
    ) | ([409, 200], "цирк sirk declined", 1)
  })
}

test "a ruling that races an edition or a withdrawal is whole or refused" with scenarios {
  with_two_entries((ann, path, chief) => {
    statuses = simulate(only: [], () => tasks.map_index(3, i => match i {
      0 => rule(chief, ["цирк sirk"], ["фото foto"]).status()
      1 => publish(chief, 2, few_rules("k")).status()
      else => ann.delete(stem_path(path, "цирк")).status()
    }))

    has_adopted = chief.get("/rules/2").contains("sirk")
    expect (statuses, has_adopted, followed(ann, path)) is (
      [200, 409, 204],
      true,
      ["фото foto declined"],
    ) | ([409, 201, 204], false, ["фото foto waiting"])
  })
}
