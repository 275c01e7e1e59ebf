// Publishing the rules, and what a new edition reopens.
import tasks
import server/scenarios
import ../main { with_server }
import ../rulebook { Rules }
import ../samples { sample_rules, with_letter }
import ./client { answer, answer_each, choose, log_in, publish, sign_up, start_session, text_of }

test "of two who publish the same edition, one is refused, and older editions stay" with scenarios {
  with_server(() => {
    chief = log_in("chief")
    statuses = simulate(only: [], () => tasks.map_index(2, i => {
      publish(chief, 2, Rules { ..sample_rules(), name: "by {i}" }).status()
    }))

    expect statuses.sorted() == [201, 409]
    expect chief.get("/rules").text_at("rules.name")
      == if statuses[0] == 201 { "by 0" } else { "by 1" }
    expect chief.get("/rules/1").text_at("rules.name") == sample_rules().name
  })
}

test "bad rules are refused, with the rule at fault" with scenarios {
  with_server(() => {
    (field, letters) = each(
      ("letters[1]", `[{"cyrillic":"а","latin":["a"]},{"cyrillic":"а","latin":["o"]}]`),
      ("letters[0].cyrillic", `[{"cyrillic":"a","latin":["a"]}]`),
      ("letters[0].latin[0]", `[{"cyrillic":"а","latin":["а"]}]`),
    )

    reply = log_in("chief").put("/rules/2", `{"name":"bad","letters":` + letters + "}")
    expect reply.status() == 400 and reply.text_at("field") == field
  })
}

test "new rules reopen just the decisions that they affect" with scenarios {
  with_server(() => {
    (ann, chief) = (sign_up("ann"), log_in("chief"))
    path = start_session(ann, "цирк циркке цирк цехқа фото фотоға")
    answer_each(ann, path, [("цирк", "sirk"), ("цех", "seh"), ("фото", "foto")])
    expect choose(ann, path, 0, "tsirk").status() == 204
    expect publish(chief, 2, with_letter("к", ["c"])).status() == 201

    decisions = ann.get("{path}/decisions")
    expect [0, 1, 2].map(i => decisions.json_at("answers.{i}.is_reopened"))
      == ["false", "false", "true"]
    expect decisions.text_at("answers.2.stem") == "цирк"
    expect decisions.json_at("choices.0.is_reopened") == "true"

    stem = ann.get("{path}/question")
    expect stem.int_at("open") == 3 and stem.int_at("question.settles") == 2
    expect stem.text_at("question.reopened.rules_said.by_letters") == "(s|ts)irk"
    expect stem.text_at("question.reopened.rules_say.by_letters") == "(s|ts)irc"
    expect answer(ann, path, "цирк", "sirc").text_at("error") == "rules_changed"
    expect answer(ann, path, "цирк", "sirc", edition: 2).status() == 204

    // The choice still outranks the new answer, and is asked about by itself.
    expect text_of(ann, path) == "tsirk sircce sirc sehqa foto fotoğa"
    expect ann.get("{path}/question").int_at("question.at") == 0
    expect choose(ann, path, 0, "tsirk", edition: 2).status() == 204
    expect ann.get("{path}/document").json_at("is_final") == "true"
  })
}

test "a suffix that's dropped opens the forms that had it, and the answer stands" with scenarios {
  with_server(() => {
    (ann, chief) = (sign_up("ann"), log_in("chief"))
    path = start_session(ann, "циркке цирктер")
    expect answer(ann, path, "цирк", "sirk").status() == 204

    var rules = sample_rules()
    _ = rules.suffix_tables.remove(0)
    expect publish(chief, 2, rules).status() == 201
    expect text_of(ann, path) == "sirkke цирктер"
    expect ann.get("{path}/question").text_at("question.stem") == "цирктер"
  })
}

test "an answer that races new rules is refused or reopened" with scenarios {
  with_server(() => {
    (ann, chief) = (sign_up("ann"), log_in("chief"))
    path = start_session(ann, "цирк")
    rules = with_letter("к", ["c"])
    statuses = simulate(only: [], () => tasks.map_index(2, i => {
      if i == 0 {
        answer(ann, path, "цирк", "sirk").status()
      } else {
        publish(chief, 2, rules).status()
      }
    }))

    expect statuses is [204 | 409, 201]
    expect ann.get("{path}/document").json_at("is_final") == "false"
  })
}
