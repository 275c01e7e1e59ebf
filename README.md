# Alphabet Conversion Sessions

This is an HTTP service, written in Stet, that converts Kazakh documents from Cyrillic to Latin letters.
It's for a ministry whose documents have names and borrowed words that no letter rule can be trusted with.

Linguists publish the rules, and each version of those is an *edition*. An editor starts a *session*
with a document. The service converts what it can, and asks about the doubtful stems, beginning with the
one that settles the most occurrences. An *answer* spells a stem in all its suffixed forms, and a
*choice* spells one occurrence. An occurrence is *open* while it waits for such a decision, and the
document is *final* when none is. The answers also make a glossary, which the editor can send to the
linguists to adopt or decline. When the rules change, only the decisions that they affect are
*reopened*, and asked for again.

## Converting a document

Build and start the service from this folder:

    stet build
    ADMIN_NAME=chief ADMIN_PASSWORD='a long password' tmp/main

It listens on `HOST` and `PORT` (127.0.0.1:8080), and keeps its data in `DATA` (data/), which the steps
below expect to be new. They need bash, Python 3 and curl 7.82 or later. In another shell in this folder,
log in as the admin, who is the first linguist, and publish the sample rules:

    api() { curl -s -H "Authorization: Bearer $TOKEN" "127.0.0.1:8080$1" "${@:2}"; echo; }
    field() { python3 -c "import json, sys; print(json.load(sys.stdin)['$1'])"; }

    TOKEN=$(curl -s 127.0.0.1:8080/login --json '{"name":"chief","password":"a long password"}' | field token)
    api /rules/1 -X PUT --json @rules/sample.json

Start a session, and get its first question:

    ID=$(api /sessions --json '{"title":"Notice","text":"Цирк келді. Біз циркке бардық, «цирк» дедік."}' | field id)
    api /sessions/$ID/question

The rules give ц two spellings, so the question is about the stem цирк. It comes on one line:

```json
{"edition":1,"open":2,"question":{
  "stem":"цирк","settles":2,"suggestions":["sirk","tsirk"],
  "forms":[{"written":"Цирк","occurrences":1},{"written":"циркке","occurrences":1}],
  "examples":[
    {"at":0,"written":"Цирк","spelling":"Цирк","source":"unanswered","is_open":true,"doubt":"letters",
     "stems":["Цирк","цирк"],"sentence":"Цирк келді.","sentence_at":0},
    {"at":16,"written":"циркке","spelling":"циркке","source":"unanswered","is_open":true,"doubt":"letters",
     "stems":["циркке","цирк"],"sentence":"Біз циркке бардық, «цирк» дедік.","sentence_at":12}]}}
```

Answer it, and get the document:

    api /sessions/$ID/stems/цирк -X PUT --json '{"edition":1,"latin":"sirk"}'
    api /sessions/$ID/document

The one answer has spelled both forms, and the quotation has stayed as it was written:

```json
{"edition":1,"is_final":true,"open":0,"text":"Sirk keldı. Bız sirkke bardyq, «цирк» dedık."}
```

Last, read the glossary and send it to the linguists. Then, as a linguist, list what was sent and adopt it:

    api /sessions/$ID/glossary
    api /sessions/$ID/proposal -X PUT --json '{"edition":1}'
    api /proposals
    api /rulings --json '{"edition":1,"adopt":[{"cyrillic":"цирк","latin":"sirk"}]}'

The ruling publishes edition 2, in which цирк is an exception, so a new session isn't asked about it.

## Routes

| Route | What it does |
|-|-|
| `POST /join`, `POST /login` | Take `{name, password}`, and give an editor's `token` |
| `POST /logout`, `DELETE /me` | End a login, or delete the account and its sessions |
| `PUT`, `DELETE /linguists/:name` | A linguist appoints another. Only the admin dismisses one |
| `PUT /rules/:edition` | A linguist publishes the next edition, counting from 1 |
| `GET /rules`, `GET /rules/:edition` | The latest edition, or any other |
| `POST /sessions` | Takes `{title, text}`, and optionally `protects_quotations` (true) and `protected_passages`, a list of texts that match as they read |
| `GET /sessions`, `GET`, `DELETE /sessions/:id` | The editor's sessions. One session shows its counts, and what's protected |
| `GET /sessions/:id/question` | The next `question` with suggestions and sentences, or null, and the `edition` to answer under. It has a `stem`, or `at` if it's about one occurrence |
| `PUT`, `DELETE /sessions/:id/stems/:stem` | Answers with `{edition, latin}`, or with `{edition, "not_a_stem": true}` for a false split, or withdraws that |
| `GET /sessions/:id/occurrences` | Each word, with its position `at`, its spelling and its possible stems. Takes `stem`, `only_open`, `limit` and `from`, the last page's `next` |
| `PUT`, `DELETE /sessions/:id/occurrences/:at` | Chooses `{edition, latin}` for one occurrence, or withdraws that. Send the word as it's written to keep it so |
| `GET /sessions/:id/decisions` | Every decision, and whether it's reopened |
| `GET /sessions/:id/document` | The converted `text`. It's a draft unless `is_final` |
| `GET /sessions/:id/glossary` | The stems that were answered, with their forms and counts |
| `PUT /sessions/:id/proposal` | Takes `{edition}`, and optionally `stems`. Sends those entries of the glossary, or all of them, in place of what the session sent before |
| `GET /sessions/:id/proposal` | The sent `entries`, each with its `status` |
| `GET /proposals` | For linguists: the waiting entries of all sessions, pooled as `stems`. Takes `limit` and `from`, the last page's `next` |
| `POST /rulings` | A linguist sends `{edition, adopt, decline}`, and gets the `edition` that's now the latest |

Positions count Unicode characters from 0. An error is `{error, message}`, with the `field` at fault if
there is one. A decision, a proposal or a ruling for any edition but the latest gets 409
`rules_changed`.

## The rules

[rules/sample.json](rules/sample.json) shows the format. It's an illustration, not an official alphabet.

- `letters`: `{cyrillic, latin: [spellings]}`, where the longest match wins. Several spellings, or
  `is_doubtful`, put a word in doubt. `at_start` limits a rule to the start of a word.
- `capitals`: `{small, capital}`, where Unicode's capital isn't right, as for i and İ.
- `suffix_tables`: in the order in which they follow a stem. An ending is at most one suffix from
  each. A suffix may list the letters that it comes `after`, and may have its own `latin`.
- `exceptions`: `{cyrillic, latin}` for a stem of Cyrillic letters. A ruling adopts them from the
  glossaries that editors send.

A stem with a capital is a name, and fits only words that begin with a capital. One in small letters
fits any. A word is spelled by the first of these that it has: a choice for that occurrence, an answer
or exception for its longest stem that has one, and the letter rules.

## A Latin i for і

Many documents have the Latin i and I in place of the Cyrillic і and І. In a word that has a Cyrillic
letter and no other Latin one, they're taken for those. The word has the stems, endings, suggestions and
spelling that it would have with і, and matches the same protected passages. Its stems are listed,
answered and sent with the Cyrillic letter. An occurrence's `written`, sentences, forms, and an
unanswered word in a draft show what was typed.

No other look-alike letter is taken so. A word with a Latin a, o or any other Latin letter is asked
about as it was typed, and one with no Cyrillic letter is left alone. The rules still have to be
written with the Cyrillic і.

## Proposals and rulings

A glossary can be sent before its document is final. A stem that it lacks gets 400 `not_in_glossary`.
`stems: []` takes everything back, as does deleting the session or the account, and answering a stem
again or withdrawing its answer takes back its entry. An entry's `status` is the first that fits:

- `adopted`: the latest rules have that exception, however it got there.
- `declined`: a linguist has declined that spelling for that stem, whoever sent it and whenever. The
  entry shows the `reason`, and the answer still spells the editor's words.
- `reopened`: its answer is reopened.
- `waiting`.

In the linguists' list, a stem has `cyrillic`, its present `exception` or null, its `occurrences` and its
`spellings`. Each of those has `latin`, the number of different `editors` who sent it, `occurrences` and
`forms`. Spellings that read the same are one, and are shown and adopted with accents composed and a
capital for a name. At every level the most occurrences come first, and ties go by code points.

A ruling's two lists hold 1 to 1,000 pairs `{cyrillic, latin}` together, and a declined pair has a
`reason` of 1 to 500 characters. If it adopts any, it publishes one edition, in which each takes the
place of its stem's exception, or else is added at the end. It's refused whole with 400
`repeated_pair`, 400 `repeated_stem` for two adopted spellings of a stem, 409 `not_waiting` or 409
`too_many_exceptions`. What was adopted or declined stays so when its entry is taken back.

## What stays as written

Numbers and punctuation stay, and so do the passages that a session lists. So does all that's in
quotation marks, unless `protects_quotations` is false. A Roman numeral needs no space after it, so
`ХІХғ.` becomes `ХІХğ.`

A stretch of text between white space that contains `://`, `@` or `www.` in any capitals is an
address. It always stays, is never asked about, and shows in `protected`. It ends before the first
hyphen after that sign that has a Latin letter before it and a Cyrillic one after it, so
`www.egov.kz-те` becomes `www.egov.kz-te`. A suffix's Latin i counts as Cyrillic if it's taken for і.

## Known limits

**Running the service**
- Anyone who can reach the service may sign up as an editor, store 400 MB of documents and more in
  proposals, and keep one request busy for 20 s or more. It therefore belongs on the ministry's own network.
- The only admin can delete their own account, and a restart doesn't bring it back.
- A newer build opens an older one's data, but an older build may refuse what a newer one has written.
  So keep a copy before upgrading.
- Every edition stays in memory and on disk for good, and each ruling that adopts anything makes one. So
  linguists should rule on many pairs at once.
- A decline can't be undone. Publishing that exception by hand makes the entry `adopted`, and it's
  `declined` again if a later edition drops the exception.

**Quotations and addresses.** These can leave wrong text in a document that's called final. The
session's `protected` list shows what was kept.
- Mismatched quotation marks keep too much. `“Абай“ романы` and `«Абай" романы` stay in Cyrillic to the
  end of the line, and an unclosed « pairs with a spare » paragraphs later. A blank date in straight
  marks, as in `"   "________ 2024 жылғы`, can keep the rest of its line too.
- An unclosed „ takes a “ in a later line for its closing mark. So after a stray „, the quotation in
  `Ол айтты,“- барамын” деді.` is converted.
- A spare closing mark inside a quotation ends it early.
- Whether a ", or a “ that no ” pairs with, opens or closes a quotation is guessed from its neighbors. So
  an inner quotation that begins with punctuation is missed and converted, as in `"ана: "-5 градус" деді"`.
- A bare `мектеп.қаз` isn't an address, and has to be listed as a passage.

**Spellings.** These can also be wrong in a final document.
- A name isn't asked about as a name if it only starts sentences, follows an abbreviation (акад. Ермек)
  or is only ever in all capitals. The letter rules also spell, unasked, the letters in units and codes
  (5А) and a Roman numeral that has a Cyrillic С or М.
- Suggestions for a stem lose its inner capitals, so ҚазҰУ gets only `Qazūu`.
- Adopting an initial, such as Х or Ш, stops the question about that numeral in every session. An
  exception for an abbreviation, such as БАҚ, also reaches the word Бақта.
- A new exception for a longer stem, or for the same stem as a name, takes its words from an answer
  without reopening it. So a final document can change with nothing asked.
- The suffix tables know only the letter before a suffix. So an answer reaches циркқа, against vowel
  harmony, and one about кітап doesn't reach кітабы.
- An `at_start` rule also applies to a suffix that follows a hyphen or a quotation.
- A spelling may have any letter that isn't Cyrillic, so a Greek ο that's typed for o isn't caught.

**Sizes**
- A document has at most 2,000,000 bytes, 200 protected passages and 100 letters in a word, and a
  spelling has at most 400 letters. A document that its spellings swell to tens of millions of letters
  gets 507.
- An editor has at most 200 sessions and 100,000 decisions.
- An edition has at most 1,000 letter rules, 12 tables of 200 suffixes, and 20,000 exceptions.
- A proposal whose entries and forms come to over 64 MiB gets 413, and changes nothing.

## What's proved, and what's only tested

The compiler checks a proof for every input, while a test tries only some. The proofs cover calls that
return, and they take the store's word for how its tables behave. The rules on who may change or open
stored data are proved for whole routes. Everything else is proved one step at a time. It's only tested
that a route joins those steps rightly, so that it converts a session's own text, with its own protected
parts and decisions, under the latest rules, and puts the result in its reply.

**What stays as written.** It's proved that every quotation and address that the service finds is
protected. So is every place whose words, numbers, spaces and other characters read, one by one, as a
listed passage's do. It's also proved that only unprotected runs of letters that have a Cyrillic one are
respelled, along with their accents and soft hyphens, and that everything between them comes out as it
was. No unprotected Cyrillic letter is overlooked, apart from х, Х, І, Ү and a С after °, which may
belong to numbers.

Finding the quotations and addresses is only tested, and that includes pairing curly marks. So is telling
what's a letter, where a word ends, how a piece of a passage reads, and which letters are part of a number
such as 10°С. It's also only tested that nothing more is protected, and that a passage that matches nowhere
is refused.

**Where an answer spreads.** It's proved that an answer or an exception spells a word only if the word
is that stem and an ending from the suffix tables, and that one for a name spells only words with a
capital. It spells every such occurrence, unless the occurrence has a choice, a stem at least as long also
has a spelling, or the stem is a single letter with an ending. Two words that read the same are proved to
have the same stems, if both or neither begin with a capital.

Which words read the same is only tested. That covers ignoring capitals and soft hyphens, and taking a
Latin i for і in just the right words, with the same doubts and spelling. Reading the list of exceptions
is only tested too, and so is building the Latin word from its stem, its ending and its capitals.

**Choices.** It's proved that the check on a choice accepts any valid spelling for any word. An
occurrence that has a choice is proved to be spelled so in the converted text, whatever else was decided.

**Questions.** It's proved that there's a question whenever something is open. The stem that's asked about
would settle at least one open occurrence, and as many as any other stem that the editor hasn't ruled out.
A single occurrence is asked about only if no such stem is left. It's also proved that a word that the
letter rules can't spell stays open until a decision or an exception spells it, and that a document or a
glossary is called final exactly when nothing is open.

It's only tested which letters are doubtful, which words are taken for names or numerals, which stems
`not_a_stem` rules out, and how ties are broken. A question's counts, suggestions and sentences are only
tested too.

**Changes of the rules.** It's proved that a decision stands if the new rules agree with it, or if it
keeps the word as written. Any other is reopened exactly when the rules now spell its stem or word
differently, an exception has started or stopped applying to that, or one of its letters has left the
alphabet. A choice is also reopened when one of its word's endings is respelled. So the same rules reopen
nothing. The occurrences that a decision spells are proved to be open exactly when it's reopened.

It's only tested what the letter rules make of a word, which letters an alphabet has, and that it
doesn't matter how an accent or a name's capital was typed.

**Glossaries and proposals.** Each entry of a glossary is checked, as it's made, to have a stem and a
spelling that an exception may have. It's proved that a list of stems selects just those entries. Sending
is proved to leave the session with just the selected entries whose answers haven't changed meanwhile, and
to alter no other session's. It's also proved that only its editor saves or removes an entry, and that
saving or withdrawing an answer takes back its own entry and no other.

It's only tested which answers a glossary lists, what an entry holds and what its status is, and that
deleting a session takes its entries back. The pooling, order and pages of the linguists' list are only
tested too.

**Rulings.** It's proved that a ruling that adopts nothing publishes nothing. Any other that's accepted
makes an edition that has an exception for each adopted stem. That differs from the last edition only by
the adopted pairs, each in its stem's place or at the end. It's also proved that each declined pair is
saved, that only a linguist declines, and that no decline is removed.

It's only tested which rulings are refused, and that a refused or interrupted one leaves nothing behind.
So are the reasons for declines, the order of added exceptions, and which stems and spellings count as the
same.

**Privacy.** It's proved, and also checked on every change, that no route lets an editor change
another's data, lets anyone but a linguist publish, or alters an edition or a session's original text.
It's proved that a session is read only for its editor, apart from the entries that they sent. What those
reads give, with their order and their refusals, is proved not to depend on anyone else's data, and the
compiler keeps the routes from reaching the tables any other way. The linguists' two routes are proved to
open no session's title, text, answers or choices. Each entry that they pool is proved to be saved as
sent, by an account that still exists.

Signing in and appointing linguists are only tested. It's also only tested that an editor is refused
the linguists' routes, that those only count editors and never name them, and that whole replies are the
same whether or not another editor has a session. Nothing covers how long a reply takes, and account names
aren't secret. Quotas are checked on every change, and aren't proved.

**Keeping what was saved.** It's proved that saving or withdrawing an answer does just that and alters no
other answer, and the same goes for choices. The decisions that are read for a session are proved to be
just those that are saved for it.

It's only tested that decisions, proposals and rulings reach the disk, which is tried under simulated
crashes, power cuts, disk faults and races. It's also only tested that deleting a session leaves the
editor's other sessions whole.

**Upgrades.** Earlier versions cut words in other places, so the service finds each choice's letters
again whenever it loads a session, and checks each time that it found some. It's proved that this step
lists every choice with its position and spelling. It makes those letters a word that has a choice, unless
they begin inside another such word. If the choice was saved at the first of them, the step leaves it
unaltered as that word's choice.

It's only tested that they're the letters that the choice was made for, which of two choices for the same
letters is the later, and what becomes of a choice that was saved at a symbol's mark. Carrying over
decisions from before a Latin i was taken for і, or before capitals in a row were spelled in capitals, is
only tested too. That includes which of several older answers about one stem spells a word.

**How it's tested.** Besides examples, random sessions with changes of the rules are compared with a slow
model, both directly and through the routes. Random proposals and rulings are compared with another model,
and generated requests try every route as the rules change. The built program is given the largest
document, with 200 passages, and a ruling on 1,000 pairs. These two commands check all of it:

    stet prove --thorough
    stet test --thorough --scripts
