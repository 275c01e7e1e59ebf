# Reviews

## 2027-01-09, at 95979f9

Everything here was seen in the built server, with the sample rules as edition 1. As in the ticket,
[i] stands for a Latin i in a Cyrillic word.

### Bugs, worst first

1. **A quotation that opens with " straight after a digit is converted, and the text after it isn't.**
   - Input: a session with `№5"Алау" мектебі ашылды.`
   - Right: `№5"Алау" mektebı aşyldy.`, as comes out with «» or with a space before the mark. The marks
     balance, so rule 1 applies, and neither README.md nor NOTES.md makes an exception after a digit.
   - Seen: final at once as `№5"Alau" мектебі ашылды.`, with `" мектебі ашылды.` in `protected`. It can
     run on for paragraphs: `1"Алау" деді.\nОл келді.\nЭкран 5" болды.` is final as
     `1"Alau" деді.\nОл келді.\nЭкран 5" boldy.`

2. **A stem in capitals gets small letters in its middle, if its suffix is in small letters.**
   - Input: `ЮНЕСКОның шешімі шықты.` or `АЗИЯда кездесу өтті.`
   - Right: `İUNESKOnyñ` and `AZİAda`. No owner would print the others. `ЮНЕСКО-ның` gives
     `İUNESKO-nyñ`, and the answer `iunesko` gives `İUNESKOnyñ`.
   - Seen: final at once as `İuNESKOnyñ şeşımı şyqty.` and `AZİada kezdesu öttı.` With ш spelled `sh`,
     `АҚШтың елшісі келді.` is final as `AQShtyñ elshısı keldı.` In the middle of a sentence such a word
     is asked about.

3. **A quotation inside another is converted, if both have " and the inner one begins with a hyphen.**
   - Input: `Ол "ана: "-5 градус" деді" деп жазды.`
   - Right: `Ol "ана: "-5 градус" деді" dep jazdy.` The marks balance, and by NOTES.md a " opens an inner
     quotation if it has a space before it and text right after it.
   - Seen: final as `Ol "ана: "-5 gradus" dedı" dep jazdy.` Direct speech, as in
     `Ол "Ана: "- келдім" деді" деп жазды.`, goes the same way.

4. **A new `not_a_stem` doesn't displace an answer from before a Latin i was taken for і.**
   - Input: in the build of 1b37130, start `Ол Д[i]ламға барды.` and answer `Dyla` about Д[i]ла. Start this
     build on that data, and answer `not_a_stem` about Діла.
   - Right: the draft `Ol Д[i]ламға bardy.` with 1 open, as the same two answers give in a new session.
     NOTES.md says of older answers that "a new answer outranks them all".
   - Seen: 204, and the document is still final as `Ol Dylamğa bardy.` Its decisions list both the
     spelling and `not_stems: ["Діла"]`.

### For the owner to decide

These follow README.md or NOTES.md, but each can leave a wrong document that's called final.

- **A new exception can take words from an answer without reopening it.** After the answer `sirk`,
  `Цирк келді. Ол циркке, циркіне барды` is final. Exceptions for the name Цирк (`Tsirk`) and the longer
  stem циркі (`tsirkı`) make it `Tsirk keldı. Ol sirkke, tsirkıne bardy`, still final. Adopting another
  editor's entry is enough. Should rule 5 reopen the answer?
- **An exception for an abbreviation reaches an ordinary word.** With БАҚ as `BAQ`, `Бақта алма өседі.`
  becomes `BAQta alma ösedı.`
- **A suffix that's just a Latin i is left alone,** having no Cyrillic letter. So the date
  `Қаңтардың 5-[i]` ends in `5-i`, where the Cyrillic letter gives `5-ı`.
- **Both open questions in NOTES.md are real.** `www.egov.kz-[i]не` keeps its Cyrillic suffix. A finished
  older `б[i]р бір`, with the answer `bir`, goes from `bir bır` to `bir bir` on upgrading.
- **Mismatched quotation marks keep too much.** `“Абай“ романы жақсы.`, `"Абай” …` and `«Абай" …` stay
  in Cyrillic to the end of the line, and an unclosed « keeps every line up to a spare ».
- **Other quotations are converted:** `”Абай”`, `‘бір’`, the middle of
  `"Темір жолы" ұлттық компаниясы"`, and the inner one of `"Ол айтты,"бар" деп"`.
- **Words that touch an address stay in Cyrillic,** as in `сайты:www.egov.kz,толық`. A bare
  `мектеп.қаз` becomes `mektep.qaz`.
- **Some numbers change.** `10° С`, `10˚С` and `10⁰С` get an S, and the numeral МСМХС becomes `MSMHS`.
- **Some names are never asked about:** one that only starts sentences, follows an abbreviation
  (`Дж. Смитке`), or is all in capitals (`Ол ЕРЛАНҒА барды`). NOTES.md doesn't list the last.
- **An answer doesn't reach a changed stem.** `kitap` for кітап leaves кітабы as `kıtaby`.
- **A Greek ο in a spelling is accepted,** and reaches the document.

A smaller one: `Ол Instagramда жазды` suggests only `İnstagramda`, though its I is meant to be Latin.

### What else was tried, with nothing wrong

- 250 random documents, each typed with і and with a Latin i, through about 1,900 rounds of answers,
  choices and new editions, and then proposals and rulings. Both typings always got the same questions
  and spellings, and each answer settled as many as its question said.
- Other sessions from the older build, with answers in both typings and a sent entry.
- Strangers, dismissed linguists, misspelled fields, a repeated idempotency key, and answers,
  proposals and rulings that race.
- A kill and a restart, a second server on the same data, and data behind a link. A journal that's cut
  short is refused after a clean stop. After a kill it's taken for a torn write, and that's logged.
- A dozen kinds of 2 MB document. Reads took about 0.1 s, or 6 s under 12 full tables and 20,000 exceptions.
- 200 sessions with 100,000 sent answers, rulings up to the limit on exceptions, and deleting that
  account. A page of proposals took 0.6 s.

## 2027-01-09, a second review, at 0520332

This one looks where the review above didn't, and repeats none of its findings. Everything was seen in
the built server, with the sample rules as edition 1.

### Bugs, worst first

1. **A “curly” quotation is converted, if no space comes before it and it begins with punctuation or a space.**
   - Input: a session with `Ол айтты,“- барамын” деді.`
   - Right: `Ol aitty,“- барамын” dedı.`, as comes out with «». The marks balance, there's no other
     quotation, and a “ with a ” after it can only open one, so rule 1 applies.
   - Seen: final at once as `Ol aitty,“- baramyn” dedı.`, with nothing in `protected`. So is the
     amendment `1)“, ауылдық округ” деген сөздер алынсын.`, and a file that starts with a byte order mark
     and then `“- барамын”`. `“бір” және“ екі” сөздері бар.` is final as `“бір” jäne“ ekı” sözderı bar.`,
     though `“ екі”` stays if it's the line's first quotation.

2. **A protected passage is converted where its hyphen is a no-break one.**
   - Input: the passage `қазақ-орыс сөздігі`, and the text
     `қазақ-орыс сөздігі шықты. Жаңа қазақ‑орыс сөздігі бар.`, whose second hyphen is U+2011.
   - Right: both stay. By rule 8 a passage stays "wherever it reads the same, however it was typed".
     The two look the same, a no-break space does match a space, and an address takes either hyphen.
     NOTES.md's list of what counts as equal doesn't mention hyphens.
   - Seen: final at once as `қазақ-орыс сөздігі şyqty. Jaña qazaq‑orys sözdıgı bar.` U+2010 does the same.

3. **Upgrading drops some acknowledged choices, and the document stays final.**
   - Input: in the build of 4abaafd, start `Бөлме 2 х 3 метр.` and choose `x` at 8. Start
     `Ол мек[-]тепке барды.`, where [-] is a soft hyphen, and choose `tebke` at 7. Both get 204 and show
     in their documents. Then start this build on that data.
   - Right: each choice stands, as an older one for the С of °С does, or else it's asked for again.
     By rules 3 and 6 a choice always outranks the rest, and is never lost.
   - Seen: final as `Bölme 2 х 3 metr.`, with the Cyrillic х, and as `Ol mektepke bardy.` Both sessions
     list no choices. A choice for the word in `▪️Цирк` vanishes too. Only data from that long ago
     was seen to suffer.

4. **A Roman numeral becomes letters if no space comes after it.**
   - Input: `ХІХғ. басында болды.`, with the Cyrillic Х and І. It's a common way to write a century.
   - Right: `ХІХğ. basynda boldy.`, or a question, as `XIXғ.` in Latin letters gets. Numbers stay by
     rule 1, and NOTES.md says so of numerals that are typed with Х, І or Ү.
   - Seen: final at once as `HIHğ. basynda boldy.`, and `ХХғасыр басы.` as `HHğasyr basy.` In the middle
     of a sentence it's asked about as a name, and the one suggestion is `Hıhğ`.

5. **A protected passage matches from the middle of a number.**
   - Input: the passage `1 мамыр`, and the text `1 мамыр көшесінде 21 мамыр күні жиын өтті.`
   - Right: `1 мамыр köşesınde 21 mamyr künı jiyn öttı.` A passage "matches whole words only", and
     21 мамыр doesn't read as 1 мамыр.
   - Seen: final at once with `21 мамыр` left in Cyrillic, and `protected` has just `1 мамыр` twice.
     The passage `5-бабы` is accepted for `Заңның 15-бабы өзгерді.`, where it should get
     `passage_not_found`.

### For the owner to decide

These follow README.md or NOTES.md, but could hurt.

- **Adopting an initial stops the question about numerals, for everyone.** `Хатты Х. Ерлан мен Ш. Ерлан
  жазды.` puts х and ш in its glossary. With those exceptions, the headings `Х. ҚОРЫТЫНДЫ` and `Ш тарау`
  (X and III) are final at once as `H. QORYTYNDY` and `Ş tarau`. In one session, the answer `I` for the
  chapter `І.` also turns the date `5-і` into `5-I`.
- **Each ruling that adopts anything costs a whole copy of the rules, in memory and for good.** With
  15,000 exceptions, 1,500 rulings of one pair each took the server from 23 MB to 2.3 GB, and its data
  to 700 MB. A restart took 9 s and freed nothing. No route removes an edition, and README.md doesn't warn.
- **A suffix's own `latin` isn't used in a word that the letter rules spell.** With ке as `-ke`, and the
  answer `sirk`, `циркке, мектепке` is final as `sirk-ke, mektepke`.
- **A letter rule that spans a stem and its ending is ignored after an answer.** A new, doubtful rule
  for кк leaves `sirkke` final.
- **`at_start` rules apply to a suffix after a hyphen or a quotation.** With е as `ye` at the start,
  `5-еуі, бесеуі` is final as `5-yeuı, beseuı`.
- **A passage can be accepted and still miss places.** `ана тілі` misses `Ана тілі` at the start of a
  sentence, and `ана тілінде`. Pasted with a space at its end, it also misses `ана тілі.`
- **Balanced " marks can keep the rest of the line in Cyrillic,** as in a form's blank date,
  `"   "________ 2024 жылғы бұйрық`, and in `Ол "мыналар:"— деп жазды.`
- **Suggestions lose inner capitals.** ҚазҰУ gets only `Qazūu`. Taking the suggestions makes
  `5 МВт және 5 мВт, 3 кВт` final as `5 Mvt jäne 5 mvt, 3 kvt`.
- **A few more signs are misread.** `2 х (3+4)` becomes `2 h (3+4)`, and `ҚАҢТАРДЫҢ 5-І` keeps its
  Cyrillic І. A zero-width space splits a word, so the exception for компьютер misses one that has it.
- **A spelling can be invisible.** A lone accent or U+3164 is accepted, and the word disappears.
- **The only admin can delete their own account.** Anyone can then sign up under that name, as an
  editor, and a restart with the same `ADMIN_NAME` brings no admin back.

### What else was tried, with nothing wrong

- 300 random documents with about 2,000 answers, whose glossaries were then adopted whole. Each
  document stayed the same, and a new session with its text was final at once and spelled alike. A
  change of letters and tables, and a change back, restored each one.
- Other sessions from the build of 4abaafd: plain answers, a choice for °С, capitals and an address.
- Appointing and dismissing oneself, an equal and the admin, and names in Cyrillic or other capitals.
- Empty text, a NUL, bad UTF-8, half a surrogate pair, repeated and null fields, and odd positions and pages.
- 20 reads of a 2 MB document at once. They took up to 4 s, and a small write among them took 0.02 s.
- 200 overlapping passages in a 2 MB document, which took 6 s. Two million full stops with 200 passages
  of 9,000 get 503 after 30 s, which is over README.md's 20 s, but no real document is like that.
