# Notes

## Open questions about the spec
- **Should two choices for the same letters be asked about?** An editor may have chosen again while a
  version overlooked their first choice, as for all of мек[soft hyphen]тепке after just its end. Here
  the later one spells the word, unasked. Both are listed, and the first applies if the later is withdrawn.
- **Should an unclosed „ in an earlier line outrank rule 15?** Here it does, since the “ closes it. So
  after a stray „, the quotation in `Ол айтты,“- барамын” деді.` is still converted.

## Rules that must always hold
1. Protected quotations, numbers and punctuation come out exactly as I wrote them.
2. My answer about a stem spreads only to words whose endings fit the suffix tables.
3. What I chose for one occurrence always outranks a general answer, an exception or a letter rule.
4. I'm always asked the question that settles the most occurrences, and a document isn't called
   final while a doubt is open.
5. When the official rules change, the decisions that they affect are reopened, and no others.
6. An answer that the service acknowledged is never lost.
7. Nobody else can read or change my documents, and only linguists can change the rules.
8. A passage that I protect stays as written wherever it reads the same, however it was typed, and
   nowhere else.
9. Every entry of a glossary can be published as an exception.
10. Linguists see only the entries that I sent and haven't taken back, and never my name, title, text,
    sentences or other answers.
11. A ruling takes effect whole or not at all, and changes nothing in the rules but the exceptions that
    it adopts.
12. A proposal or a ruling that the service acknowledged is never lost.
13. My answer about a stem reaches the same words, whether they were typed with і or with a Latin i.
14. A word with no Cyrillic letter comes out as I typed it.
15. A “curly” quotation whose marks pair off on its line comes out as I wrote it, whatever stands
    beside it.
16. No newer version drops a choice that the service acknowledged.

## Other rules that a user would notice
- A new edition applies to every session at once. Going back to the old rules restores the decisions
  that it reopened, unless they've been made again.
- A decision that the new rules agree with isn't reopened, and nor is a choice to keep a word as
  written. A choice is also reopened if a suffix that its word may end in is spelled differently.
- A change of rules affects a decision if it spells that stem or word differently, or drops a Latin
  letter that the decision uses. So when ш goes from sh to ş, "shek" for чек stands, as s and h remain.
- Spellings are compared as they read: ü equals u with an accent, and abay equals Abay for a name.
- After a change to the suffix tables, an answer spreads to the words that now fit, and leaves those
  that no longer do. It's reopened only if its own stem is, or was, a suffixed form of an exception.
- In a draft, an unanswered word stays in Cyrillic, and a reopened one keeps its earlier spelling.
- For the same stem, a name comes before small letters, and the editor's answer before an exception.
- An answer also respells the stem's forms that weren't in doubt. A question lists them in `forms`, but
  doesn't count them in `settles`.
- Of questions that settle equally many, a reopened stem comes first, then the shortest, then the
  earliest. Reopened choices come last.
- A word keeps a first capital, or a stem that's all in capitals, when an answer or an exception spells
  it. Any other capital, as in ҚазМұнайГаз, has to be in the spelling.
- The letter rules spell two or more capitals in a row wholly in capitals, as in İUNESKOnyñ, and so
  does a suggestion for one occurrence. That reopens no older choice. A rule that spells one of those
  capitals with a small letter is cased letter by letter, or all in capitals if the lengths differ.
- A stem in a path is written as the service lists it: in small letters, or with just one capital.
- The tables know only the letter before a suffix. So an answer reaches циркқа, against vowel harmony,
  and one about кітап doesn't reach кітабы. A suffix after a hyphen or a quotation is a word of its own,
  so `at_start` rules apply to it.
- A stem that takes an ending has at least two letters.
- `not_a_stem` only stops the question, with any capitals. It's refused for a whole word of the document.
- A word is in doubt if it has a letter that the linguists marked as doubtful, gave several spellings
  or gave no rule, or if it begins with a capital in the middle of a sentence, which suggests a name.
- The letter rules spell, unasked, a name that only starts sentences or follows an abbreviation
  (акад. Ермек), letters in units and codes (5А), and a Roman numeral with a Cyrillic С or М.
- A word with a capital at the start of a sentence or in a heading is in doubt if it may share a stem
  with a name elsewhere in the document. Every line starts a sentence.
- A line ends at a line feed, a carriage return or any other of Unicode's line and page breaks.
- An accent or another mark belongs to the character before it, so the one in ▪️ isn't part of a word.
- A hyphen separates words. A soft hyphen or an invisible joiner inside a word doesn't, and is dropped
  when the word is respelled.
- A Latin i that makes another letter with its accent, as í, is that letter, and isn't taken for і.
- A decision from before a Latin i was taken for і isn't reopened by that. It counts as made under the
  rules that its session started with, or under the latest if it doesn't fit those.
- Such an answer also reaches words that have the Cyrillic letter. It's listed and withdrawn by its
  stem as it was typed, and isn't in the glossary. If the stem was answered in several typings, each
  keeps its own words. A new answer outranks them all.
- Quotation marks are «», “”, „“ and "". ‘Single’ and ‹single angled› marks don't count. Inside a
  quotation, a " or “ opens another if it has a space, bracket, colon or opening mark before it and
  text right after it. A spare closing mark, as in "Темір жолы" компаниясы", protects nothing.
- A “ that doesn't close a „ opens a quotation if a ” on its line pairs with it, as brackets pair. A „
  takes the next “ or ” that can close it, even in a later line, and that mark pairs with no other.
- A " with nothing to close, straight after a digit or ), opens a quotation if the next " on its line
  has a letter before it and none after it. Any other after a digit stands for inches or seconds.
- A quotation runs to the mark that closes it, even in a later paragraph. One that's never closed ends
  at the first closing mark of its own kind that follows on its line, or with the line if there's none.
- A protected passage matches whole words only, with the same capitals. In it and in the document, any
  run of white space equals any other, soft hyphens and invisible joiners are ignored, a base and its
  accent equal that letter, and a Latin i that's taken for і equals it. One that matches nowhere, or
  has only joiners, is refused.
- A match neither begins nor ends between two digits. The hyphens U+002D, U+2010 and U+2011 equal each
  other and no dash, and each comes out as it was typed.
- What a session protects is settled when it starts, and a newer version of the service doesn't add to it.
- The hyphen before an address's suffix may be a no-break one. An accent or a joiner beside it is ignored.
  All that follows that hyphen is converted, even a second address with no space before it.
- Roman numerals that are typed with Х, І or Ү stay as written, as does an х before a number.
  One of those letters alone before a full stop may be an initial, so it's asked about. So is a numeral
  that's typed with У for V, П for II or Ш for III, or with two or more of the small х, і, ү and у.
  A Latin i or I among those letters counts as the Cyrillic one.
- If a word begins with two or more capitals that alone would stay or be asked about as a numeral, and
  goes on in a small letter, the rest is a word of its own, as after a hyphen. So ХІХғ. ends no sentence.
  A passage still has to match all of it. One with a Latin letter other than i or I is asked about whole.
- In a session that started before that rule, such a word stays whole, so its answers still reach it.
- A Cyrillic С that's a word of its own directly after ° is part of the number, so no answer reaches
  it.
- A choice keeps the letters that it was made for as a word until it's withdrawn, even if they'd now be
  part of a number or of a longer word. The rest of that longer word is then a word of its own.
- A choice is listed and withdrawn by the position that it was made at. If that's a symbol's mark, as
  in ▪️Цирк, the mark stays. The choice is reopened, unless it keeps the word or the rules agree with it.
- A spelling may have letters that aren't Cyrillic, accents, apostrophes, hyphens and inner spaces. So
  αсәуле can keep its α, and a Greek ο for o isn't caught.
- A suffix with a doubtful letter needs its own `latin`.
- The glossary leaves out choices, and answers that are reopened, unused or the same as an exception.
  It also leaves out a stem that isn't all Cyrillic letters, such as one with a stress mark or a Latin a,
  though its answer still spells its words.
- The glossary proposes a correction to an exception, since that can be published in place of the old
  one. An edition that lists both gets 400 `repeated_rule`.
- A sent entry keeps the forms and counts that it was sent with, whatever is chosen or published later.
  The editor sees their entries in the glossary's order, spelled as they typed them.
- Any new answer about a stem takes back its entry, even the same spelling or `not_a_stem`. If an answer
  changes while the glossary is being sent, the other entries are sent without its own.
- `"stems": null` gets 400, since some clients write an empty list so, and it mustn't send everything.
- A stem in `stems` or in a ruling is written as the service lists it.
- Pooled forms are one if they're written alike and their spellings read the same. So a form that was
  sent before and after its suffix was respelled is listed twice.
- A ruling's pairs are all judged by the rules and the list as they were before it. A body that can't be
  read, as with a reason that's too long or a spelling in Cyrillic, gets 400 whatever its edition.
- `from` counts stems from 0 in the list of proposals as it is now. A ruling takes stems out of the
  list, so a linguist who has ruled starts again from 0, or would skip some.
- A decline can't be undone. Publishing that exception by hand makes the entry `adopted`, and it's
  `declined` again if a later edition drops the exception.
- Before any rules are published, the list of proposals is empty and has edition 0, and a ruling gets
  409 `rules_changed`.
- A document has at most 2,000,000 bytes, 200 protected passages and 100 letters in a word, and a
  spelling has at most 400 letters. A document that its spellings swell to tens of millions of letters
  gets 507. An editor has at most 200 sessions and 100,000 decisions.
- An edition has at most 1,000 letter rules, 12 tables of 200 suffixes, and 20,000 exceptions.
- A proposal whose entries and forms come to over 64 MiB gets 413, and changes nothing.
