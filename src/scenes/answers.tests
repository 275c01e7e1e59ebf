// Questions, and the answers and choices that settle them.
import tasks
import server/scenarios
import ../main { with_few_rules, with_server }
import ../samples { with_exception }
import ./client {
  answer, answer_each, choose, final_text, log_in, publish, rule_out, sign_up, start_session,
  stem_path, text_of, values_at,
}

test "answering each question in turn finishes the document" with scenarios {
  with_server(() => {
    ann = sign_up("ann")
    path = start_session(ann, "Цирк келді. Біз Абаймен циркке бардық. Циркте Абай «цирк» деді.")
    first = ann.get("{path}/question")
    expect first.int_at("open") == 5 and first.int_at("question.settles") == 3
    expect first.text_at("question.stem") == "цирк"
    expect first.json_at("question.suggestions") == `["sirk","tsirk"]`
    expect first.text_at("question.forms.2.written") == "Циркте"
    expect first.text_at("question.examples.1.sentence") == "Біз Абаймен циркке бардық."
    expect answer(ann, path, "цирк", "sirk").status() == 204

    second = ann.get("{path}/question")
    expect second.text_at("question.stem") == "Абай" and second.int_at("question.settles") == 2
    expect ann.get("{path}/document").json_at("is_final") == "false"
    expect answer(ann, path, "Абай", "Abay").status() == 204

    expect ann.get("{path}/question").json_at("question") == "null"
    expect ann.get("{path}/document").json_at("is_final") == "true"
    expect text_of(ann, path) == "Sirk keldı. Bız Abaymen sirkke bardyq. Sirkte Abay «цирк» dedı."
    expect ann.get("{path}/glossary").text_at("entries.1.forms.0.latin") == "Abaymen"
  })
}

test "a question's examples show each form before a repeat, in the document's order"
    with scenarios {
  with_server(() => {
    ann = sign_up("ann")
    asked = ann.get("{start_session(ann, "цирк цирк цирк цирк цирк циркке цирктер")}/question")
    expect asked.text_at("question.stem") == "цирк" and asked.int_at("question.settles") == 7
    expect values_at(asked, "question.examples", "at") == ["0", "5", "10", "25", "32"]
  })
}

test "a question lists the forms that aren't in doubt, and its answer spells them" with scenarios {
  with_server(() => {
    ann = sign_up("ann")
    path = start_session(ann, "ҮШ тарау, үш бет")
    asked = ann.get("{path}/question")
    expect asked.text_at("question.stem") == "үш" and asked.int_at("question.settles") == 1
    expect asked.json_at("question.forms")
      == `[{"written":"ҮШ","occurrences":1},{"written":"үш","occurrences":1}]`

    expect answer(ann, path, "үш", "ush").status() == 204
    expect final_text(ann, path) == "USH tarau, ush bet"
  })
}

test "an answer that can't be an exception spells its words, but isn't proposed" with scenarios {
  with_server(() => {
    ann = sign_up("ann")
    path = start_session(ann, "бaр цирк")  // The a is Latin.
    answer_each(ann, path, [("бaр", "bar"), ("цирк", "sirk")])
    expect text_of(ann, path) == "bar sirk"
    expect ann.get("{path}/document").json_at("is_final") == "true"

    glossary = ann.get("{path}/glossary")
    (cyrillic, latin) =
      (glossary.text_at("entries.0.cyrillic"), glossary.text_at("entries.0.latin"))
    expect glossary.int_at("entries.size") == 1 and cyrillic == "цирк"
    expect publish(log_in("chief"), 2, with_exception(cyrillic, latin)).status() == 201
  })
}

test "a false stem is ruled out, and the next one is asked about" with scenarios {
  with_server(() => {
    ann = sign_up("ann")
    path = start_session(ann, "Ол Сәлимге барды.")
    expect ann.get("{path}/question").text_at("question.stem") == "Сәли"
    expect rule_out(ann, path, "Сәли").status() == 204
    expect ann.get("{path}/question").text_at("question.stem") == "Сәлим"
    expect ann.get("{path}/decisions").json_at("not_stems") == `["Сәли"]`
  })
}

test "an answer can be changed and withdrawn, and stays in its session" with scenarios {
  with_server(() => {
    ann = sign_up("ann")
    (path, other) = (start_session(ann, "цирк, циркке «циркке»"), start_session(ann, "цирк"))
    for latin in ["tsirk", "sirk"] { expect answer(ann, path, "цирк", latin).status() == 204 }
    expect text_of(ann, path) == "sirk, sirkke «циркке»" and text_of(ann, other) == "цирк"

    expect ann.delete(stem_path(path, "цирк")).status() == 204
    expect text_of(ann, path) == "цирк, циркке «циркке»"
    expect ann.delete(stem_path(path, "цирк")).status() == 404
  })
}

test "an answer has to be in Latin letters, and about a stem of the document" with scenarios {
  with_server(() => {
    ann = sign_up("ann")
    path = start_session(ann, "цирк циркке")
    for latin in ["", " ", "цирк", "sirk!", "s1rk"] {
      expect answer(ann, path, "цирк", latin).status() == 400
    }

    for stem in ["цир", "Цирк", "цех"] { expect answer(ann, path, stem, "sirk").status() == 404 }
    expect ann.put(stem_path(path, "цирк"), `{"edition":1}`).status() == 400
    expect rule_out(ann, path, "цирк").text_at("error") == "whole_word"
  })
}

test "a choice outranks a later answer, an exception and the letter rules" with scenarios {
  with_server(() => {
    ann = sign_up("ann")
    path = start_session(ann, "цирк цирк компьютер ел ел")
    for (at, latin) in [(0, "circus"), (10, "PC"), (20, "ел")] {
      expect choose(ann, path, at, latin).status() == 204
    }

    expect answer(ann, path, "цирк", "sirk").status() == 204
    expect text_of(ann, path) == "circus sirk PC ел el"

    expect ann.delete("{path}/occurrences/0").status() == 204
    expect text_of(ann, path) == "sirk sirk PC ел el"
    expect ann.delete("{path}/occurrences/0").status() == 404
  })
}

test "a choice can't touch a quotation or a number, or add one" with scenarios {
  with_server(() => {
    ann = sign_up("ann")
    path = start_session(ann, "ел «ел» 12")
    for at in [-1, 1, 2, 3, 4, 8, 99] { expect choose(ann, path, at, "el").status() == 404 }
    for latin in ["", "ат", "el!", "12", "-"] { expect choose(ann, path, 0, latin).status() == 400 }
  })
}

test "occurrences are listed in pages, with their stems and sentences" with scenarios {
  with_server(() => {
    ann = sign_up("ann")
    path = "{start_session(ann, "Ол келді. Бұл цирк пен циркке цех.")}/occurrences"
    first = ann.get("{path}?stem={"цирк".percent_encode()}&limit=1")
    expect first.int_at("occurrences.0.at") == 14 and first.int_at("next") == 23
    expect first.text_at("occurrences.0.sentence") == "Бұл цирк пен циркке цех."

    rest = ann.get("{path}?only_open=true&from=23")
    expect rest.json_at("occurrences.0.stems") == `["циркке","цирк"]`
    expect rest.int_at("occurrences.size") == 2 and rest.json_at("next") == "null"
  })
}

test "a session counts its occurrences, and each open one says why it's in doubt" with scenarios {
  with_server(() => {
    ann = sign_up("ann")
    path = start_session(ann, "Ол келді. Біз Абайға ХУ цех «бер» дедік.")
    expect ann.get(path).int_at("occurrences") == 7 and ann.get(path).int_at("open") == 3

    open = ann.get("{path}/occurrences?only_open=true")
    expect values_at(open, "occurrences", "at") == ["14", "21", "24"]
    expect values_at(open, "occurrences", "doubt") == [`"name"`, `"numeral"`, `"letters"`]
    expect values_at(open, "occurrences", "source").all(it => it == `"unanswered"`)
    expect values_at(open, "occurrences", "sentence_at").all(it => it == "10")
  })
}

// This runs many times, with a crash, a power loss or a disk fault at each write and sync in turn.
test "whatever fails, an acknowledged answer is kept" with scenarios {
  set_time_limit(5m)
  with_server(() => {
    ann = sign_up("ann")
    path = start_session(ann, "цирк цех фото")
    answers = [("цирк", "sirk"), ("цех", "seh"), ("фото", "foto")]
    replies = simulate(() => tasks.map_index(3, i => answer(ann, path, answers[i].0, answers[i].1)))

    saved = text_of(ann, path)
    for i, reply in replies {
      if reply.end is :status(204) { expect saved.contains(answers[i].1) }
    }
  })
}

test "whatever fails, a choice is kept, and a changed answer is the old or the new" with scenarios {
  set_time_limit(5m)
  with_few_rules(() => {
    ann = sign_up("ann")
    path = start_session(ann, "цирк цирк")
    expect answer(ann, path, "цирк", "tsirk").status() == 204
    replies = simulate(() => tasks.map_index(2, i => {
      if i == 0 { choose(ann, path, 0, "circus") } else { answer(ann, path, "цирк", "sirk") }
    }))

    saved = text_of(ann, path)
    expect saved is "tsirk tsirk" | "sirk sirk" | "circus tsirk" | "circus sirk"
    if replies[0].end is :status(204) { expect saved.starts_with("circus ") }
    if replies[1].end is :status(204) { expect saved.ends_with(" sirk") }
  })
}

test "an answer that races its session's deletion is saved or gets 404" with scenarios {
  with_server(() => {
    ann = sign_up("ann")
    path = start_session(ann, "цирк")
    statuses = simulate(only: [], () => tasks.map_index(2, i => {
      if i == 0 { answer(ann, path, "цирк", "sirk").status() } else { ann.delete(path).status() }
    }))

    expect statuses is [204 | 404, 204]
    expect ann.delete(stem_path(path, "цирк")).status() == 404
  })
}
