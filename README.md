# Alphabet Conversion Sessions

An HTTP service, written in Stet, that converts Kazakh documents from Cyrillic to Latin letters.
Linguists publish the rules. An editor starts a session with a document, and is asked about its
doubtful stems, the one that settles the most occurrences first. Each answer is carried through the
stem's suffixed forms. The results are the converted document and a proposed glossary. When the rules
change, only the decisions that they affect are asked for again.

## Running it

    stet build
    ADMIN_NAME=chief ADMIN_PASSWORD='a long password' tmp/main

It listens on `HOST` and `PORT` (127.0.0.1:8080) and keeps its data in `DATA` (data/). The admin is
the first linguist. In another shell:

    api() { curl -s -H "Authorization: Bearer $TOKEN" "127.0.0.1:8080$1" "${@:2}"; echo; }
    field() { python3 -c "import json, sys; print(json.load(sys.stdin)['$1'])"; }

    TOKEN=$(curl -s 127.0.0.1:8080/login --json '{"name":"chief","password":"a long password"}' | field token)
    api /rules/1 -X PUT --json @rules/sample.json
    ID=$(api /sessions --json '{"title":"Notice","text":"Цирк келді. Біз циркке бардық, «цирк» дедік."}' | field id)
    api /sessions/$ID/question
    api /sessions/$ID/stems/цирк -X PUT --json '{"edition":1,"latin":"sirk"}'
    api /sessions/$ID/document
    api /sessions/$ID/glossary

The document comes back as `Sirk keldı. Bız sirkke bardyq, «цирк» dedık.`

## Routes

| Route | What it does |
|-|-|
| `POST /join`, `POST /login` | Take `{name, password}`, and give an editor's `token` |
| `POST /logout`, `DELETE /me` | End a login, or delete the account and its sessions |
| `PUT`, `DELETE /linguists/:name` | A linguist appoints another. Only the admin dismisses one |
| `PUT /rules/:edition` | A linguist publishes the next edition, counting from 1 |
| `GET /rules`, `GET /rules/:edition` | The latest edition, or any other |
| `POST /sessions` | Takes `{title, text}`, and optionally `protects_quotations` (true) and `protected_passages`, a list of exact texts |
| `GET /sessions`, `GET`, `DELETE /sessions/:id` | The editor's sessions. One session shows its counts, and what's protected |
| `GET /sessions/:id/question` | The next `question` with suggestions and sentences, or null, and the `edition` to answer under. It has a `stem`, or `at` if it's about one occurrence |
| `PUT`, `DELETE /sessions/:id/stems/:stem` | Answers with `{edition, latin}`, or with `{edition, "not_a_stem": true}` for a false split, or withdraws that |
| `GET /sessions/:id/occurrences` | Each word, with its position `at`, its spelling and its possible stems. Takes `stem`, `only_open`, `limit` and `from`, the last page's `next` |
| `PUT`, `DELETE /sessions/:id/occurrences/:at` | Chooses `{edition, latin}` for one occurrence, or withdraws that. Send the word as it's written to keep it so |
| `GET /sessions/:id/decisions` | Every decision, and whether it's reopened |
| `GET /sessions/:id/document` | The converted `text`. It's a draft unless `is_final` |
| `GET /sessions/:id/glossary` | The stems that were answered, with their forms and counts |

Positions count Unicode characters from 0. An error is `{error, message}`, with the `field` at fault if
there is one. A decision for any edition but the latest gets 409 `rules_changed`.

## The rules

[rules/sample.json](rules/sample.json) shows the format. It's an illustration, not an official alphabet.

- `letters`: `{cyrillic, latin: [spellings]}`, where the longest match wins. Several spellings, or
  `is_doubtful`, put a word in doubt. `at_start` limits a rule to the start of a word.
- `capitals`: `{small, capital}`, where Unicode's capital isn't right, as for i and İ.
- `suffix_tables`: in the order in which they follow a stem. An ending is at most one suffix from
  each. A suffix may list the letters that it comes `after`, and may have its own `latin`.
- `exceptions`: `{cyrillic, latin}` for a stem, as in a glossary's entries.

A stem with a capital is a name, and fits only words that begin with a capital. One in small letters
fits any. A word is spelled by the first of these that it has: a choice for that occurrence, an answer
or exception for its longest stem that has one, and the letter rules.

## What's proved, and what's tested

Proved, for calls that return:
- Only runs of letters that aren't marked as protected are respelled, and every character between them
  is copied as it was. Finding the quotations and passages, marking their characters, telling letters
  from other characters, recognizing Roman numerals and turning the result into text are only tested.
- The endings that are found are exactly those that the suffix tables allow, and an answer is carried
  only to a word that is its stem and such an ending. Reading the tables, folding capitals and matching
  each occurrence with its word are only tested.
- An occurrence that has a choice is given that spelling, whatever else has been decided.
- Given the stems that would settle each open word, no stem settles more than those that the question
  is picked from. There's a question whenever something is open. Gathering those stems is only tested.
- An answer stands while the rules spell its stem as they did and still have its letters. A decision is
  reopened if they spell it differently, unless they now agree with it or it keeps the word as written.
  Working out what the rules spell, reopening a choice for a respelled suffix, and opening a reopened
  decision's occurrences are only tested.
- A session's rows are read only for the editor who is signed in, or whom the change is for.

Checked on every change: only linguists publish, editions and originals are never altered, editors
change only their own sessions, and quotas hold.

Only tested: the letter conversion, what counts as doubtful, sentences, the glossary and the routes.
Random sessions with changes of rules are compared with a slow model, answers are saved under simulated
crashes, disk faults and races, and the largest document goes through the built program.
