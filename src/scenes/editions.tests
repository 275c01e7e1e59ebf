// Publishing the rules, and what a new edition reopens.
import tasks
import server/scenarios
import ../main { with_server }
import ../rulebook { CapitalRule, Exception, Rules, SuffixRule, SuffixTable }
import ../samples { sample_rules, with_exception, with_letter }
import ./client {
  answer, answer_each, choose, final_text, log_in, publish, refusal_of, sign_up, start_session,
  text_of,
}

test "of two who publish the same edition, one is refused, and older editions stay" with scenarios {
  with_server(() => {
    chief = log_in("chief")
    statuses = simulate(only: [], () => tasks.map_index(2, i => {
      publish(chief, 2, Rules { ..sample_rules(), name: "by {i}" }).status()
    }))

    expect statuses.sorted() == [201, 409]
    expect chief.get("/rules").text_at("rules.name")
      == if statuses[0] == 201 { "by 0" } else { "by 1" }
    expect chief.get("/rules/1").text_at("rules.name") == sample_rules().name
  })
}

test "bad rules are refused, with the rule at fault" with scenarios {
  with_server(() => {
    (field, letters) = each(
      ("letters[1]", `[{"cyrillic":"а","latin":["a"]},{"cyrillic":"а","latin":["o"]}]`),
      ("letters[0].cyrillic", `[{"cyrillic":"a","latin":["a"]}]`),
      ("letters[0].latin[0]", `[{"cyrillic":"а","latin":["а"]}]`),
    )

    reply = log_in("chief").put("/rules/2", `{"name":"bad","letters":` + letters + "}")
    expect reply.status() == 400 and reply.text_at("field") == field
  })
}

test "an edition can't skip a number, leave a suffix in doubt or repeat a capital" with scenarios {
  with_server(() => {
    chief = log_in("chief")
    expect refusal_of(publish(chief, 3, sample_rules())) == "409 not_next_edition"

    var with_suffix = sample_rules(), with_capital = sample_rules()
    with_suffix.suffix_tables.push(SuffixTable {
      name: "surname",
      suffixes: [SuffixRule { cyrillic: "ов" }],
    })

    doubtful = publish(chief, 2, with_suffix)
    expect refusal_of(doubtful) == "400 doubtful_suffix"
    expect doubtful.text_at("field") == "suffix_tables[3].suffixes[0]"

    with_capital.capitals.push(CapitalRule { small: "i", capital: "I" })
    repeated = publish(chief, 2, with_capital)
    expect refusal_of(repeated) == "400 repeated_rule"
    expect repeated.text_at("field") == "capitals[1]"
  })
}

test "new rules reopen just the decisions that they affect" with scenarios {
  with_server(() => {
    (ann, chief) = (sign_up("ann"), log_in("chief"))
    path = start_session(ann, "цирк циркке цирк цехқа фото фотоға")
    answer_each(ann, path, [("цирк", "sirk"), ("цех", "seh"), ("фото", "foto")])
    expect choose(ann, path, 0, "tsirk").status() == 204
    expect publish(chief, 2, with_letter("к", ["c"])).status() == 201

    decisions = ann.get("{path}/decisions")
    expect [0, 1, 2].map(i => decisions.json_at("answers.{i}.is_reopened"))
      == ["false", "false", "true"]
    expect decisions.text_at("answers.2.stem") == "цирк"
    expect decisions.json_at("choices.0.is_reopened") == "true"

    stem = ann.get("{path}/question")
    expect stem.int_at("open") == 3 and stem.int_at("question.settles") == 2
    expect stem.text_at("question.reopened.rules_said.by_letters") == "(s|ts)irk"
    expect stem.text_at("question.reopened.rules_say.by_letters") == "(s|ts)irc"
    expect answer(ann, path, "цирк", "sirc").text_at("error") == "rules_changed"
    expect answer(ann, path, "цирк", "sirc", edition: 2).status() == 204

    // The choice still outranks the new answer, and is asked about by itself.
    expect text_of(ann, path) == "tsirk sircce sirc sehqa foto fotoğa"
    expect ann.get("{path}/question").int_at("question.at") == 0
    expect choose(ann, path, 0, "tsirk", edition: 2).status() == 204
    expect ann.get("{path}/document").json_at("is_final") == "true"
  })
}

test "a new exception reopens its stem's answer, and is the one suggestion" with scenarios {
  with_server(() => {
    ann = sign_up("ann")
    path = start_session(ann, "цирк циркке")
    expect answer(ann, path, "цирк", "sirk").status() == 204
    expect publish(log_in("chief"), 2, with_exception("цирк", "tsirk")).status() == 201
    expect text_of(ann, path) == "sirk sirkke" and ann.get("{path}/document").int_at("open") == 2

    asked = ann.get("{path}/question")
    expect asked.json_at("question.suggestions") == `["tsirk"]`
    expect asked.json_at("question.reopened")
      == `{"latin":"sirk","rules_said":{"by_letters":"(s|ts)irk"},`
        + `"rules_say":{"by_exception":"tsirk"}}`
  })
}

test "a new exception for a name or a longer stem takes an answer's words unasked" with scenarios {
  with_server(() => {
    ann = sign_up("ann")
    path = start_session(ann, "Цирк келді. Ол циркке, циркіне барды")
    expect answer(ann, path, "цирк", "sirk").status() == 204

    var rules = with_exception("Цирк", "Tsirk")
    rules.exceptions.push(Exception { cyrillic: "циркі", latin: "tsirkı" })
    expect publish(log_in("chief"), 2, rules).status() == 201
    expect ann.get("{path}/decisions").json_at("answers.0.is_reopened") == "false"
    expect final_text(ann, path) == "Tsirk keldı. Ol sirkke, tsirkıne bardy"
  })
}

test "a suffix that's dropped opens the forms that had it, and the answer stands" with scenarios {
  with_server(() => {
    (ann, chief) = (sign_up("ann"), log_in("chief"))
    path = start_session(ann, "циркке цирктер")
    expect answer(ann, path, "цирк", "sirk").status() == 204

    var rules = sample_rules()
    _ = rules.suffix_tables.remove(0)
    expect publish(chief, 2, rules).status() == 201
    expect text_of(ann, path) == "sirkke цирктер"
    expect ann.get("{path}/question").text_at("question.stem") == "цирктер"
  })
}

test "an answer that races new rules is refused or reopened" with scenarios {
  with_server(() => {
    (ann, chief) = (sign_up("ann"), log_in("chief"))
    path = start_session(ann, "цирк")
    rules = with_letter("к", ["c"])
    statuses = simulate(only: [], () => tasks.map_index(2, i => {
      if i == 0 {
        answer(ann, path, "цирк", "sirk").status()
      } else {
        publish(chief, 2, rules).status()
      }
    }))

    expect statuses is [204 | 409, 201]
    expect ann.get("{path}/document").json_at("is_final") == "false"
  })
}
