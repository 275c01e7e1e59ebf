# Notes

## Rules that must always hold
1. Protected quotations, numbers, punctuation and words with no Cyrillic letter come out exactly as I
   wrote them.
2. A “curly” quotation whose marks pair off on its line is protected whatever stands beside it, unless
   an unclosed „ takes its “ for a closing mark. A „ does that even from an earlier line.
3. A passage that I protect stays as written wherever it reads the same, however it was typed, and
   nowhere else.
4. My answer about a stem spreads only to words whose endings fit the suffix tables. It reaches the
   same words whether they were typed with і or with a Latin i.
5. What I chose for one occurrence always outranks a general answer, an exception or a letter rule.
6. I'm always asked the question that settles the most occurrences, and a document isn't called
   final while a doubt is open.
7. When the official rules change, the decisions that they affect are reopened, and no others.
8. An answer, a choice, a proposal or a ruling that the service acknowledged is never lost, whether to
   a crash or to a newer version.
9. Nobody else can read or change my documents. Linguists see only the entries that I sent and haven't
   taken back, and never my name, title, text, sentences or other answers.
10. Every entry of a glossary can be published as an exception.
11. Only linguists can change the rules. A ruling takes effect whole or not at all, and changes nothing
    in the rules but the exceptions that it adopts.

## Other rules that a user would notice

### Words and numbers
- A hyphen separates words, and a suffix after a hyphen or a quotation is a word of its own. A soft
  hyphen or an invisible joiner inside a word doesn't, and is dropped when the word is respelled.
- An accent or another mark belongs to the character before it. So the one in ▪️ isn't part of a word,
  and a Latin i that makes another letter with its accent, as í, isn't taken for і.
- A line ends at a line feed, a carriage return or any other of Unicode's line and page breaks. Every
  line starts a sentence.
- An х before a number is part of it, and so is a Cyrillic С that's a word of its own directly after °.
  No answer reaches them.
- A Roman numeral stays as written if it's typed with Х, І or Ү. It's asked about if it's one of those
  alone before a full stop, which may be an initial, or is typed with У for V, П for II or Ш for III, or
  with two or more of the small х, і, ү and у. A Latin i or I in it counts as the Cyrillic one. Small
  letters straight after such a numeral of two or more capitals are a word of their own, so ХІХғ. ends
  no sentence. But a passage has to match all of ХІХғ, and such a word is asked about whole if it has a
  Latin letter other than i or I.

### What's protected
- Quotation marks are «», “”, „“ and "", and not ‘single’ or ‹single angled› ones. A quotation runs to the
  mark that closes it, even in a later paragraph. One that's never closed ends at the first closing mark
  of its own kind that follows on its line, or else with the line. A spare closing mark, as in
  "Темір жолы" компаниясы", protects nothing. Which way a mark faces is told so:
  - A „ takes the next “ or ” that can close it, and that mark pairs with no other. Any other “ opens a
    quotation if a ” on its line pairs with it, as brackets pair.
  - Inside a quotation, a " or “ opens another if it has a space, bracket, colon or opening mark before
    it and text right after it.
  - A " with nothing to close, straight after a digit or ), opens a quotation if the next " on its line
    has a letter before it and none after it. Any other after a digit stands for inches or seconds.
- A passage matches whole words and whole runs of digits, with the same capitals. In it and in the
  document, any run of white space equals any other, soft hyphens and invisible joiners are ignored, a
  base and its accent equal that letter, and the hyphens U+002D, U+2010 and U+2011 equal each other and no
  dash. What matches comes out as it was typed. One that matches nowhere, or has only joiners, is refused.
- The hyphen before an address's suffix may be a no-break one. An accent or a joiner beside it is ignored.
  All that follows that hyphen is converted, even a second address with no space before it.

### Questions and answers
- A word is in doubt if it has a letter that the linguists marked as doubtful, gave several spellings
  or gave no rule, or if it begins with a capital in the middle of a sentence, which suggests a name. At
  the start of a sentence or in a heading, a word with a capital is in doubt if it may share a stem with
  a name elsewhere in the document.
- Of questions that settle equally many, a reopened stem comes first, then the shortest, then the
  earliest. Reopened choices come last.
- An answer also respells the stem's forms that weren't in doubt. A question lists them in `forms`, but
  doesn't count them in `settles`.
- A stem that takes an ending has at least two letters, and a suffix with a doubtful letter needs its
  own `latin`.
- For the same stem, a name comes before small letters, and the editor's answer before an exception.
- A stem in a path, in `stems` or in a ruling is written as the service lists it: in small letters, or
  with just one capital.
- `not_a_stem` only stops the question, with any capitals. It's refused for a whole word of the document.
- A spelling may have letters that aren't Cyrillic, accents, apostrophes, hyphens and inner spaces. So
  αсәуле can keep its α.
- A word keeps a first capital, or a stem that's all in capitals, when an answer or an exception spells
  it. Any other capital, as in ҚазМұнайГаз, has to be in the spelling.
- The letter rules spell two or more capitals in a row wholly in capitals, as in İUNESKOnyñ, and so
  does a suggestion for one occurrence. A rule that spells one of those capitals with a small letter is
  cased letter by letter, or all in capitals if the lengths differ.
- In a draft, an unanswered word stays in Cyrillic, and a reopened one keeps its earlier spelling.

### Changes of the rules
- A new edition applies to every session at once. Going back to the old rules restores the decisions
  that it reopened, unless they've been made again.
- A change affects a decision if it spells that stem or word differently, or drops a Latin letter that
  the decision uses. So when ш goes from sh to ş, "shek" for чек stands, as s and h remain. It also
  affects a choice if a suffix that its word may end in is spelled differently. A decision that the new
  rules agree with isn't reopened, and nor is a choice to keep a word as written.
- Spellings are compared as they read: ü equals u with an accent, and abay equals Abay for a name.
- After a change to the suffix tables, an answer spreads to the words that now fit, and leaves those
  that no longer do. It's reopened only if its own stem is, or was, a suffixed form of an exception.

### Glossaries, proposals and rulings
- The glossary leaves out choices, and answers that are reopened, unused or the same as an exception.
  It also leaves out a stem that isn't all Cyrillic letters, such as one with a stress mark or a Latin a,
  though its answer still spells its words.
- The glossary proposes a correction to an exception, since that can be published in place of the old
  one. An edition that lists both gets 400 `repeated_rule`.
- A sent entry keeps the forms and counts that it was sent with, whatever is chosen or published later.
  The editor sees their entries in the glossary's order, spelled as they typed them.
- Any new answer about a stem takes back its entry, even the same spelling or `not_a_stem`. If an answer
  changes while the glossary is being sent, the other entries are sent without its own.
- `"stems": null` gets 400, since some clients write an empty list so, and it mustn't send everything.
- Pooled forms are one if they're written alike and their spellings read the same. So a form that was
  sent before and after its suffix was respelled is listed twice.
- `from` counts stems from 0 in the list of proposals as it is now. A ruling takes stems out of the
  list, so a linguist who has ruled starts again from 0, or would skip some.
- A ruling's pairs are all judged by the rules and the list as they were before it. A body that can't be
  read, as with a reason that's too long or a spelling in Cyrillic, gets 400 whatever its edition.
- Before any rules are published, the list of proposals is empty and has edition 0, and a ruling gets
  409 `rules_changed`.

### What earlier versions saved
- What a session protects is settled when it starts, and a newer version doesn't add to it. If it
  started while ХІХғ was one word, such words stay whole, so its answers still reach them.
- A choice keeps the letters that it was made for as a word until it's withdrawn, even if they'd now be
  part of a number or of a longer word. The rest of that longer word is then a word of its own.
- A choice is listed and withdrawn by the position that it was made at. If that's a symbol's mark, as
  in ▪️Цирк, the mark stays, and the choice is reopened unless it keeps the word or the rules agree with it.
- Of two choices for the same letters, the later spells the word, and nothing is asked. Both are listed,
  and the earlier applies if the later is withdrawn.
- No decision is reopened just because a Latin i is now taken for і, or capitals in a row are now spelled
  in capitals. One from before the Latin i counts as made under the rules that its session started with,
  or under the latest if it doesn't fit those.
- An answer from before a Latin i was taken for і also reaches words that have the Cyrillic letter. It's
  listed and withdrawn by its stem as it was typed, and isn't in the glossary. If the stem was answered
  in several typings, each keeps its own words. A new spelling for the stem outranks them all until it's
  withdrawn, but a new `not_a_stem` displaces none of them.
