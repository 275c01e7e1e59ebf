# Reviews

## 2027-01-09, at 95979f9

Everything here was seen in the built server, with the sample rules as edition 1. As in the ticket,
[i] stands for a Latin i in a Cyrillic word.

### Bugs, worst first

1. **A quotation that opens with " straight after a digit is converted, and the text after it isn't.**
   - Input: a session with `№5"Алау" мектебі ашылды.`
   - Right: `№5"Алау" mektebı aşyldy.`, as comes out with «» or with a space before the mark. The marks
     balance, so rule 1 applies, and neither README.md nor NOTES.md makes an exception after a digit.
   - Seen: final at once as `№5"Alau" мектебі ашылды.`, with `" мектебі ашылды.` in `protected`. It can
     run on for paragraphs: `1"Алау" деді.\nОл келді.\nЭкран 5" болды.` is final as
     `1"Alau" деді.\nОл келді.\nЭкран 5" boldy.`

2. **A stem in capitals gets small letters in its middle, if its suffix is in small letters.**
   - Input: `ЮНЕСКОның шешімі шықты.` or `АЗИЯда кездесу өтті.`
   - Right: `İUNESKOnyñ` and `AZİAda`. No owner would print the others. `ЮНЕСКО-ның` gives
     `İUNESKO-nyñ`, and the answer `iunesko` gives `İUNESKOnyñ`.
   - Seen: final at once as `İuNESKOnyñ şeşımı şyqty.` and `AZİada kezdesu öttı.` With ш spelled `sh`,
     `АҚШтың елшісі келді.` is final as `AQShtyñ elshısı keldı.` In the middle of a sentence such a word
     is asked about.

3. **A quotation inside another is converted, if both have " and the inner one begins with a hyphen.**
   - Input: `Ол "ана: "-5 градус" деді" деп жазды.`
   - Right: `Ol "ана: "-5 градус" деді" dep jazdy.` The marks balance, and by NOTES.md a " opens an inner
     quotation if it has a space before it and text right after it.
   - Seen: final as `Ol "ана: "-5 gradus" dedı" dep jazdy.` Direct speech, as in
     `Ол "Ана: "- келдім" деді" деп жазды.`, goes the same way.

4. **A new `not_a_stem` doesn't displace an answer from before a Latin i was taken for і.**
   - Input: in the build of 1b37130, start `Ол Д[i]ламға барды.` and answer `Dyla` about Д[i]ла. Start this
     build on that data, and answer `not_a_stem` about Діла.
   - Right: the draft `Ol Д[i]ламға bardy.` with 1 open, as the same two answers give in a new session.
     NOTES.md says of older answers that "a new answer outranks them all".
   - Seen: 204, and the document is still final as `Ol Dylamğa bardy.` Its decisions list both the
     spelling and `not_stems: ["Діла"]`.

### For the owner to decide

These follow README.md or NOTES.md, but each can leave a wrong document that's called final.

- **A new exception can take words from an answer without reopening it.** After the answer `sirk`,
  `Цирк келді. Ол циркке, циркіне барды` is final. Exceptions for the name Цирк (`Tsirk`) and the longer
  stem циркі (`tsirkı`) make it `Tsirk keldı. Ol sirkke, tsirkıne bardy`, still final. Adopting another
  editor's entry is enough. Should rule 5 reopen the answer?
- **An exception for an abbreviation reaches an ordinary word.** With БАҚ as `BAQ`, `Бақта алма өседі.`
  becomes `BAQta alma ösedı.`
- **A suffix that's just a Latin i is left alone,** having no Cyrillic letter. So the date
  `Қаңтардың 5-[i]` ends in `5-i`, where the Cyrillic letter gives `5-ı`.
- **Both open questions in NOTES.md are real.** `www.egov.kz-[i]не` keeps its Cyrillic suffix. A finished
  older `б[i]р бір`, with the answer `bir`, goes from `bir bır` to `bir bir` on upgrading.
- **Mismatched quotation marks keep too much.** `“Абай“ романы жақсы.`, `"Абай” …` and `«Абай" …` stay
  in Cyrillic to the end of the line, and an unclosed « keeps every line up to a spare ».
- **Other quotations are converted:** `”Абай”`, `‘бір’`, the middle of
  `"Темір жолы" ұлттық компаниясы"`, and the inner one of `"Ол айтты,"бар" деп"`.
- **Words that touch an address stay in Cyrillic,** as in `сайты:www.egov.kz,толық`. A bare
  `мектеп.қаз` becomes `mektep.qaz`.
- **Some numbers change.** `10° С`, `10˚С` and `10⁰С` get an S, and the numeral МСМХС becomes `MSMHS`.
- **Some names are never asked about:** one that only starts sentences, follows an abbreviation
  (`Дж. Смитке`), or is all in capitals (`Ол ЕРЛАНҒА барды`). NOTES.md doesn't list the last.
- **An answer doesn't reach a changed stem.** `kitap` for кітап leaves кітабы as `kıtaby`.
- **A Greek ο in a spelling is accepted,** and reaches the document.

A smaller one: `Ол Instagramда жазды` suggests only `İnstagramda`, though its I is meant to be Latin.

### What else was tried, with nothing wrong

- 250 random documents, each typed with і and with a Latin i, through about 1,900 rounds of answers,
  choices and new editions, and then proposals and rulings. Both typings always got the same questions
  and spellings, and each answer settled as many as its question said.
- Other sessions from the older build, with answers in both typings and a sent entry.
- Strangers, dismissed linguists, misspelled fields, a repeated idempotency key, and answers,
  proposals and rulings that race.
- A kill and a restart, a second server on the same data, and data behind a link. A journal that's cut
  short is refused after a clean stop. After a kill it's taken for a torn write, and that's logged.
- A dozen kinds of 2 MB document. Reads took about 0.1 s, or 6 s under 12 full tables and 20,000 exceptions.
- 200 sessions with 100,000 sent answers, rulings up to the limit on exceptions, and deleting that
  account. A page of proposals took 0.6 s.
