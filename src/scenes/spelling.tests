// How words are spelled that have capitals in a row, or a Latin i for і.
import json
import server/scenarios
import ../main { with_server }
import ../samples { latin_i, with_exception, with_letter }
import ./client {
  answer, choose, final_text, log_in, publish, rule, rule_out, send, sign_up, start_session,
  text_of,
}

test "capitals in a row come out wholly in capitals" with scenarios {
  with_server(() => {
    ann = sign_up("ann")
    path = start_session(ann, "ЮНЕСКОның шешімі шықты. АЗИЯда кездесу өтті. Юрий келді.")
    expect final_text(ann, path) == "İUNESKOnyñ şeşımı şyqty. AZİAda kezdesu öttı. İurii keldı."

    expect publish(log_in("chief"), 2, with_letter("ш", ["sh"])).status() == 201
    expect final_text(ann, start_session(ann, "АҚШтың елшісі келді. Шала бітті."))
      == "AQSHtyñ elshısı keldı. Shala bıttı."
  })
}

test "a Latin i in a Kazakh word is no reason to ask" with scenarios {
  with_server(() => {
    ann = sign_up("ann")
    text = latin_i("Б[i]з б[i]р к[i]тап алдық. [I]с б[i]тт[i].")
    expect final_text(ann, start_session(ann, text)) == "Bız bır kıtap aldyq. Is bıttı."
  })
}

test "one question counts a stem's forms with a Latin i and without" with scenarios {
  with_server(() => {
    ann = sign_up("ann")
    sentence = latin_i("Б[i]з цирк[i]м[i]зд[i] және циркімізді көрд[i]к.")
    path = start_session(ann, latin_i("Цирк келд[i]. {sentence}"))
    expect text_of(ann, path) == latin_i("Цирк keldı. Bız цирк[i]м[i]зд[i] jäne циркімізді kördık.")

    asked = ann.get("{path}/question")
    expect asked.int_at("open") == 3 and asked.int_at("question.settles") == 3
    expect asked.text_at("question.stem") == "цирк"
    expect asked.text_at("question.forms.1.written") == latin_i("цирк[i]м[i]зд[i]")
    expect asked.text_at("question.examples.1.sentence") == sentence

    expect answer(ann, path, "цирк", "sirk").status() == 204
    expect final_text(ann, path) == "Sirk keldı. Bız sirkımızdı jäne sirkımızdı kördık."
  })
}

test "a stem that's typed with a Latin i is answered, sent and adopted with і" with scenarios {
  with_server(() => {
    ann = sign_up("ann")
    path = start_session(ann, latin_i("Ол Әл[i]бекке барды, Әлібектен хат алды."))
    asked = ann.get("{path}/question")
    expect asked.text_at("question.stem") == "Әлібек" and asked.int_at("question.settles") == 2
    expect asked.json_at("question.suggestions") == `["Älıbek"]`

    expect answer(ann, path, latin_i("Әл[i]бек"), "Älibek").status() == 404
    expect answer(ann, path, "Әлібек", "Älibek").status() == 204
    expect final_text(ann, path) == "Ol Älibekke bardy, Älibekten hat aldy."

    glossary = ann.get("{path}/glossary")
    expect glossary.int_at("entries.size") == 1 and glossary.int_at("entries.0.occurrences") == 2
    expect glossary.text_at("entries.0.cyrillic") == "Әлібек"
    expect [0, 1].map(index => glossary.text_at("entries.0.forms.{index}.cyrillic"))
      == [latin_i("Әл[i]бекке"), "Әлібектен"]

    expect send(ann, path).status() == 204
    expect rule(log_in("chief"), ["Әлібек Älibek"]).status() == 200
    expect final_text(ann, start_session(ann, latin_i("Ол Әл[i]бект[i] көрд[i].")))
      == "Ol Älibektı kördı."
  })
}

test "an exception reaches an ending that has a Latin i" with scenarios {
  with_server(() => {
    (ann, word) = (sign_up("ann"), latin_i("компьютер[i]м[i]зд[i]"))
    path = start_session(ann, "Ол {word} алды.")
    expect final_text(ann, path) == "Ol kompiuterımızdı aldy."

    found = ann.get("{path}/occurrences")
    expect found.int_at("occurrences.1.at") == 3 and found.text_at("occurrences.1.written") == word
    expect found.text_at("occurrences.1.source") == "exception"
  })
}

test "a Latin i follows the rule for і, and can't be in an exception" with scenarios {
  with_server(() => {
    (ann, chief) = (sign_up("ann"), log_in("chief"))
    path = start_session(ann, latin_i("Б[I]Л[I]М мен б[i]л[i]м"))
    expect final_text(ann, path) == "BILIM men bılım"
    expect publish(chief, 2, with_letter("і", ["í"])).status() == 201
    expect final_text(ann, path) == "BÍLÍM men bílím"

    rules = json.encode(with_exception("бір", "bir"))
    expect chief.put("/rules/3", rules.replace("бір", latin_i("б[i]р"))).status() == 400
  })
}

test "an i stays Latin with no Cyrillic letter, or beside another Latin one" with scenarios {
  with_server(() => {
    ann = sign_up("ann")
    expect final_text(ann, start_session(ann, latin_i("Wi-Fi мен iPhone ед[i].")))
      == "Wi-Fi men iPhone edı."
    expect ann.get("{start_session(ann, "Ол Twitterде жазды.")}/question").text_at("question.stem")
      == "Twitterде"

    word = latin_i("б[i]рaқ")  // The a is Latin too.
    asked = ann.get("{start_session(ann, word)}/question")
    expect asked.int_at("open") == 1 and asked.text_at("question.stem") == word
  })
}

test "the i of a stem that was typed with İ isn't taken for і" with scenarios {
  with_server(() => {
    ann = sign_up("ann")
    (path, stem) = (start_session(ann, "бİрге"), latin_i("б[i]р"))
    expect ann.get("{path}/question").text_at("question.stem") == stem
    expect rule_out(ann, path, stem).status() == 204
    expect ann.get("{path}/question").text_at("question.stem") == "{stem}ге"
    expect rule_out(ann, path, "{stem}ге").text_at("error") == "whole_word"
  })
}

test "a word with a Latin i can be given a spelling, or kept as it was typed" with scenarios {
  with_server(() => {
    (ann, word) = (sign_up("ann"), latin_i("б[i]р"))
    path = start_session(ann, "{word} {word} {word}")
    expect choose(ann, path, 0, "bir").status() == 204
    expect choose(ann, path, 4, "бір").status() == 400
    expect choose(ann, path, 4, word).status() == 204
    expect final_text(ann, path) == "bir {word} bır"
  })
}

test "a passage is protected whether it or the text has a Latin i" with scenarios {
  with_server(() => {
    (ann, text) = (sign_up("ann"), latin_i("бір ел, б[i]р ел, б[i]р ат"))
    expect final_text(ann, start_session(ann, text, [each("бір ел", latin_i("б[i]р ел"))]))
      == latin_i("бір ел, б[i]р ел, bır at")
  })
}
