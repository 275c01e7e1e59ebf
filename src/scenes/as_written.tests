// What stays as written: quotations, passages, addresses and numbers.
import json
import server/scenarios
import ../main { with_server }
import ../samples { latin_i, with_letter }
import ./client {
  NewSession, choose, final_text, log_in, path_of, post_session, publish, sign_up, start_session,
  text_of,
}

test "quotations, numbers and punctuation come out as written" with scenarios {
  with_server(() => {
    ann = sign_up("ann")
    path = start_session(ann, "Ол «Цирк келді!» деді — 1,5 жыл,\r\nХХІ ғасыр…")
    document = ann.get("{path}/document")
    expect document.text_at("text") == "Ol «Цирк келді!» dedı — 1,5 jyl,\r\nХХІ ğasyr…"
    expect document.json_at("is_final") == "true"
    expect ann.get(path).json_at("protected") == `["«Цирк келді!»"]`
  })
}

test "a session can protect passages in place of quotations" with scenarios {
  with_server(() => {
    ann = sign_up("ann")
    new = NewSession {
      text: "«ел» ата цех",
      protected_passages: ["ата"],
      protects_quotations: false,
    }

    document = ann.get("{path_of(post_session(ann, new))}/document")
    expect document.text_at("text") == "«el» ата цех" and document.json_at("is_final") == "false"

    refused = post_session(ann, NewSession { ..new, protected_passages: ["ат"] })
    expect refused.status() == 400 and refused.text_at("field") == "protected_passages[0]"
  })
}

test "a passage is protected wherever it reads the same" with scenarios {
  with_server(() => {
    ann = sign_up("ann")
    law = "Ата заң бар. Ата\u{A0}заң бар. Ата  за\u{AD}ң бар. Ата\nзаң бар. Ол ата заң."
    expect final_text(ann, start_session(ann, law, ["Ата заң"]))
      == "Ата заң bar. Ата\u{A0}заң bar. Ата  за\u{AD}ң bar. Ата\nзаң bar. Ol ata zañ."

    school = "№\u{A0}5 мектеп ашылды. № 5 мектепке барды."
    expect final_text(ann, start_session(ann, school, ["№ 5 мектеп"]))
      == "№\u{A0}5 мектеп aşyldy. № 5 mektepke bardy."
    longer = NewSession { text: "№ 5 мектеп\u{AD}ке барды.", protected_passages: ["№ 5 мектеп"] }
    expect post_session(ann, longer).text_at("error") == "passage_not_found"
  })
}

test "a passage doesn't match from or to the middle of a number" with scenarios {
  with_server(() => {
    ann = sign_up("ann")
    text = "1 мамыр көшесінде 21 мамыр күні мектеп № 5 пен мектеп № 57 ашылды."
    expect final_text(ann, start_session(ann, text, ["1 мамыр", "мектеп № 5"]))
      == "1 мамыр köşesınde 21 mamyr künı мектеп № 5 pen mektep № 57 aşyldy."
    inside = NewSession { text: "Заңның 15-бабы өзгерді.", protected_passages: ["5-бабы"] }
    expect post_session(ann, inside).text_at("error") == "passage_not_found"
  })
}

test "a passage matches with any hyphen, and not with a dash" with scenarios {
  with_server(() => {
    ann = sign_up("ann")
    text = "Жаңа қазақ\u{2011}орыс сөздігі бар, қазақ\u{2013}орыс сөздігі жоқ."
    passage = "қазақ{each("-", "\u{2011}")}орыс сөздігі"
    expect final_text(ann, start_session(ann, text, [passage]))
      == "Jaña қазақ\u{2011}орыс сөздігі bar, qazaq\u{2013}orys sözdıgı joq."
  })
}

test "a name with two opening marks and one closing mark ends at that mark" with scenarios {
  with_server(() => {
    ann = sign_up("ann")
    (opening, closing) = each(("«", "»"), (`"`, `"`))
    text = "«Ұлттық компания «Қазақстан темір жолы» қоғамы «Нұр» тобына жол салады."
    expected = "«Ұлттық компания «Қазақстан темір жолы» qoğamy «Нұр» tobyna jol salady."
    path = start_session(ann, text.replace("«", opening).replace("»", closing))
    expect final_text(ann, path) == expected.replace("«", opening).replace("»", closing)
  })
}

test "a quotation runs across lines only if it's closed" with scenarios {
  with_server(() => {
    ann = sign_up("ann")
    text = "«Бірінші «Нұр» жолы.\nЕкінші жол.» деді.\n«Соңғы жол\nбітті."
    expect final_text(ann, start_session(ann, text))
      == "«Бірінші «Нұр» жолы.\nЕкінші жол.» dedı.\n«Соңғы жол\nbıttı."
  })
}

test "a curly quotation stays, whatever stands beside its marks" with scenarios {
  with_server(() => {
    ann = sign_up("ann")
    text = "Ол айтты,“- барамын” деді. “бір” және“ екі” сөздері бар."
    expect final_text(ann, start_session(ann, text))
      == "Ol aitty,“- барамын” dedı. “бір” jäne“ екі” sözderı bar."
    expect final_text(ann, start_session(ann, "„бір“ және „екі” бар.")) == "„бір“ jäne „екі” bar."
  })
}

test "an unclosed „ takes a “ in a later line for its closing mark" with scenarios {
  with_server(() => {
    ann = sign_up("ann")
    expect final_text(ann, start_session(ann, "„бір\nОл айтты,“- барамын” деді."))
      == "„бір\nОл айтты,“- baramyn” dedı."
  })
}

test "a straight quotation may follow a digit or a bracket" with scenarios {
  with_server(() => {
    ann = sign_up("ann")
    (text, expected) = each(
      (`№5"Алау" және №6"Нұр" мектебі ашылды.`, `№5"Алау" jäne №6"Нұр" mektebı aşyldy.`),
      (`1)", ауылдық округ" деген сөздер алынсын.`, `1)", ауылдық округ" degen sözder alynsyn.`),
    )

    expect final_text(ann, start_session(ann, text)) == expected
  })
}

test "inches, seconds and a spare closing mark open no quotation" with scenarios {
  with_server(() => {
    ann = sign_up("ann")
    (text, expected) = each(
      (`Құбыр 5" және 7" болды.`, `Qūbyr 5" jäne 7" boldy.`),
      (`Құбыр 5"тен үлкен "Алау" бар.`, `Qūbyr 5"ten ülken "Алау" bar.`),
      (`43°15'30"с.е. 76°55'12"ш.б. бойында`, `43°15'30"s.e. 76°55'12"ş.b. boiynda`),
      (`"Темір жолы" компаниясы" мен "Нұр" тобы`, `"Темір жолы" kompaniasy" men "Нұр" toby`),
    )

    expect final_text(ann, start_session(ann, text)) == expected
  })
}

test "an address stays as written, and its suffix is converted" with scenarios {
  with_server(() => {
    ann = sign_up("ann")
    page = "https://kk.wikipedia.org/wiki/Нұр-Сұлтан"
    text = "Мәтін {page} бетінде (www.үкімет.қаз) және www.egov.kz-те бар, хат: ал@пошта.қаз"
    path = start_session(ann, text, protects_quotations: each(true, false))
    expect final_text(ann, path)
      == "Mätın {page} betınde (www.үкімет.қаз) jäne www.egov.kz-te bar, hat: ал@пошта.қаз"
    expect ann.get(path).json_at("protected")
      == json.encode([page, "(www.үкімет.қаз)", "www.egov.kz", "ал@пошта.қаз"])
  })
}

test "an address's suffix may begin with a Latin i" with scenarios {
  with_server(() => {
    ann = sign_up("ann")
    expect final_text(ann, start_session(ann, latin_i("www.egov.kz-[i]не кірді.")))
      == "www.egov.kz-ıne kırdı."
  })
}

test "www. marks an address in any capitals" with scenarios {
  with_server(() => {
    ann = sign_up("ann")
    expect final_text(ann, start_session(ann, "Www.үкімет.қаз бар. WWW.ҮКІМЕТ.ҚАЗ бар."))
      == "Www.үкімет.қаз bar. WWW.ҮКІМЕТ.ҚАЗ bar."
  })
}

test "the С of degrees Celsius stays as written" with scenarios {
  with_server(() => {
    ann = sign_up("ann")
    expect final_text(ann, start_session(ann, "Ауа 10°С, су 4 °С-қа жетті."))
      == "Aua 10°С, su 4 °С-qa jettı."
  })
}

test "a Roman numeral with no space after it stays, or is asked about" with scenarios {
  with_server(() => {
    ann = sign_up("ann")
    expect final_text(ann, start_session(ann, "ХІХғ. басында, ХХғасырда болды. Іші бос."))
      == "ХІХğ. basynda, ХХğasyrda boldy. Işı bos."

    path = start_session(ann, "ХУІІІғ. соңы")
    expect text_of(ann, path) == "ХУІІІğ. soñy" and ann.get(path).int_at("open") == 1
    expect choose(ann, path, 0, "XVIII").status() == 204
    expect final_text(ann, path) == "XVIIIğ. soñy"

    expect publish(log_in("chief"), 2, with_letter("і", ["í"])).status() == 201
    expect final_text(ann, start_session(ann, latin_i("[I][I][I]ші тарау"))) == "IIIşí tarau"
  })
}
