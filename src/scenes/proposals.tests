// Sending a glossary, following its entries, and the list that linguists see.
import tasks
import server/scenarios
import ../main { with_few_rules, with_no_rules, with_server }
import ../samples { sample_rules, with_exception, with_letter }
import ./client {
  answer, answer_each, followed, listed, log_in, publish, rule_out, send, sign_up, start_session,
  stem_path,
}
import ./senders { Senders, first_list, send_more, unruled, with_proposals, with_two_entries }

test "what a session sends replaces what it sent before, in the glossary's order" with scenarios {
  with_proposals(Senders { ann, anns, bo, bos, .. } => {
    expect followed(ann, anns) == ["цирк sirk waiting", "цех seh waiting"]
    expect send(ann, anns, ["цех", "Ермеков", "цех"]).status() == 204
    expect followed(ann, anns) == ["Ермеков Ermekov waiting", "цех seh waiting"]

    expect send(ann, anns, List<Text>()).status() == 204
    expect ann.get("{anns}/proposal").body == `{"edition":1,"entries":[]}`
    expect followed(bo, bos) == ["цирк tsirk waiting", "цех seh waiting"]
  })
}

test "a proposal that's refused changes nothing" with scenarios {
  with_proposals(Senders { ann, anns, bo, chief, .. } => {
    refused = send(ann, anns, ["Ермеков", "вагон"])
    expect refused.status() == 400 and refused.text_at("error") == "not_in_glossary"
    expect refused.text_at("field") == "stems[1]"

    stale = send(ann, anns, ["вагон"], edition: 2)
    expect stale.status() == 409 and stale.text_at("error") == "rules_changed"
    expect ann.put("{anns}/proposal", `{"edition":1,"stems":null}`).status() == 400
    for other in [bo, chief] {
      expect send(other, anns).status() == 404 and other.get("{anns}/proposal").status() == 404
    }

    expect followed(ann, anns) == ["цирк sirk waiting", "цех seh waiting"]
  })
}

test "answering a stem again or withdrawing its answer takes back its entry" with scenarios {
  with_server(() => {
    ann = sign_up("ann")
    path = start_session(ann, "циркке цех фото")
    answer_each(ann, path, [("цирк", "sirk"), ("цех", "seh")])
    expect send(ann, path).status() == 204  // It's a draft, since фото is open.

    reply = match each(0..3) {
      0 => answer(ann, path, "цирк", "sirk")
      1 => rule_out(ann, path, "цирк")
      else => ann.delete(stem_path(path, "цирк"))
    }

    expect reply.status() == 204 and followed(ann, path) == ["цех seh waiting"]
  })
}

test "a proposal that races a new answer never keeps the old one" with scenarios {
  with_few_rules(() => {
    ann = sign_up("ann")
    path = start_session(ann, "цирк")
    expect answer(ann, path, "цирк", "sirk").status() == 204
    statuses = simulate(only: [], () => tasks.map_index(2, i => {
      if i == 0 { send(ann, path).status() } else { answer(ann, path, "цирк", "tsirk").status() }
    }))

    expect statuses == [204, 204] and followed(ann, path) is [] | ["цирк tsirk waiting"]
  })
}

test "entries are reopened, restored and adopted as the rules change" with scenarios {
  with_proposals(Senders { ann, anns, bo, bos, chief } => {
    expect publish(chief, 2, with_letter("ц", ["c"])).status() == 201
    expect followed(ann, anns) == ["цирк sirk reopened", "цех seh reopened"]
    expect followed(bo, bos) == ["цирк tsirk reopened", "цех seh reopened"]

    expect publish(chief, 3, sample_rules()).status() == 201
    expect followed(ann, anns) == ["цирк sirk waiting", "цех seh waiting"]

    expect publish(chief, 4, with_exception("цех", "seh")).status() == 201
    expect followed(ann, anns) == ["цирк sirk waiting", "цех seh adopted"]
    expect followed(bo, bos) == ["цирк tsirk waiting", "цех seh adopted"]
    expect ann.get("{anns}/proposal").int_at("edition") == 4
  })
}

test "linguists see the sent entries pooled by stem, and nothing else" with scenarios {
  with_proposals(Senders { ann, chief, .. } => {
    expected = """
      \{"edition":1,"stems":[
      \{"cyrillic":"цирк","exception":null,"occurrences":3,"spellings":[
      \{"latin":"sirk","editors":1,"occurrences":2,"forms":[
      \{"cyrillic":"Цирк","latin":"Sirk","occurrences":1},
      \{"cyrillic":"циркке","latin":"sirkke","occurrences":1}]},
      \{"latin":"tsirk","editors":1,"occurrences":1,"forms":[
      \{"cyrillic":"цирк","latin":"tsirk","occurrences":1}]}]},
      \{"cyrillic":"цех","exception":null,"occurrences":2,"spellings":[
      \{"latin":"seh","editors":2,"occurrences":2,"forms":[
      \{"cyrillic":"цех","latin":"seh","occurrences":2}]}]}],"next":null}
      """
    expect chief.get("/proposals").body == expected.replace("\n", "")
    expect ann.get("/proposals").status() == 403
  })
}

test "the list has just the entries that wait under the latest rules" with scenarios {
  with_proposals(Senders { chief, .. } => {
    expect publish(chief, 2, with_letter("ц", ["c"])).status() == 201
    expect chief.get("/proposals").body == `{"edition":2,"stems":[],"next":null}`
    expect publish(chief, 3, sample_rules()).status() == 201
    expect listed(chief) == first_list
    expect publish(chief, 4, with_exception("цех", "seh")).status() == 201
    expect listed(chief) == first_list[..2]
  })
}

test "the list is empty before there are any rules" with scenarios {
  with_no_rules(() => {
    expect log_in("chief").get("/proposals").body == `{"edition":0,"stems":[],"next":null}`
  })
}

test "deleting a session or an account takes back its entries" with scenarios {
  with_proposals(Senders { ann, anns, chief, .. } => {
    expect ann.delete(each(anns, "/me")).status() == 204
    expect listed(chief) == ["цех seh 1 1", "цирк tsirk 1 1"]
  })
}

test "spellings that read the same are one, and stems come in pages" with scenarios {
  with_proposals(senders => {
    _ = send_more(senders)
    chief = senders.chief
    expect listed(chief, "?limit=2") == ["цирк sirk 1 2", "цирк tsirk 1 1", "Ермеков Ermekov 2 2"]

    rest = "?limit=2&from={chief.get("/proposals?limit=2").int_at("next")}"
    expect listed(chief, rest) == ["цех seh 2 2", "компьютер komp\u{FC}ter 1 1"]
    last = chief.get("/proposals{rest}")
    expect last.json_at("next") == "null" and last.text_at("stems.1.exception") == "kompiuter"
    expect last.text_at("stems.1.spellings.0.forms.0.latin") == "komp\u{FC}terdı"

    expect listed(chief, "?from={Int.max_value()}").is_empty()
    for limit in [0, 1001] { expect chief.get("/proposals?limit={limit}").status() == 400 }
  })
}

test "a name is a stem of its own, and an editor counts once for all their sessions"
    with scenarios {
  with_proposals(Senders { bo, chief, .. } => {
    second = start_session(bo, "цех Цирк")
    answer_each(bo, second, [("цех", "seh"), ("Цирк", "sirk")])
    expect send(bo, second).status() == 204
    expect listed(chief) == ["цех seh 2 3", "цирк sirk 1 2", "цирк tsirk 1 1", "Цирк Sirk 1 1"]
  })
}

test "whatever fails, a proposal is the old or the new, and kept once acknowledged" with scenarios {
  set_time_limit(5m)
  with_two_entries((ann, path, _) => {
    expect send(ann, path, ["цирк"]).status() == 204
    reply = simulate(() => send(ann, path, ["фото"]))
    saved = followed(ann, path)
    expect saved == unruled[1..] or (saved == unruled[..1] and reply.end is not :status(204))
  })
}

test "a proposal that races its session's deletion leaves nothing behind" with scenarios {
  with_two_entries((ann, path, chief) => {
    statuses = simulate(only: [], () => tasks.map_index(2, i => {
      if i == 0 { send(ann, path).status() } else { ann.delete(path).status() }
    }))

    expect statuses is [204 | 404, 204] and listed(chief).is_empty()
  })
}
