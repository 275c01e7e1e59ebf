// Rules, documents and conversions for the other tests to start from.
import json
import ./conversion { Conversion }
import ./decisions { Decision, Decisions }
import ./document { Document }
import ./letters { LetterRule, Spellings }
import ./protection
import ./rulebook { Exception, Rulebook, Rules }

pub const sample_json: [u8] = embed "../rules/sample.json"

pub fn sample_rules() -> Rules { json.decode_strict<Rules>(sample_json) }

// The sample rules, with one letter spelled differently.
pub fn with_letter(cyrillic: Str, latin: Spellings) -> Rules {
  var rules = sample_rules()
  rules.letters = rules.letters.map(rule => {
    if rule.cyrillic == cyrillic { LetterRule { cyrillic, latin } } else { rule }
  })

  rules
}

pub fn with_exception(cyrillic: Str, latin: Str) -> Rules {
  var rules = sample_rules()
  rules.exceptions.push(Exception { cyrillic, latin })
  rules
}

// A different stem for each number.
pub fn numbered_stem(number: Int) -> Text {
  digits = "абвгдежзик".char_list()
  "{number}".bytes.map(digit => "{digits[Int(digit - '0')]}").join("")
}

// The text with the Latin letters that it has as [i] and [I], which would look just like і and І.
pub fn latin_i(text: Str) -> Text { text.replace("[i]", "i").replace("[I]", "I") }

// The text as a session that starts today has it, with its quotations and addresses protected.
pub fn document_of(text: Str) -> Document {
  Document(text, protection.protected_spans(text, true, []), splits_numerals: true)
}

// Each pair is a stem and the spelling that it's given under these rules.
pub fn answered(answers: [(Text, Text)], rules: Rules = sample_rules()) -> Decisions {
  book = Rulebook(rules)
  Decisions {
    stems: Map.of(
      answers,
      ((stem, latin)) => (stem, :spelled(Decision.for_stem(book, stem, latin))),
    ),
  }
}

pub fn converted(
  text: Str,
  decisions: Decisions = Decisions {},
  rules: Rules = sample_rules(),
) -> Conversion {
  Conversion(Rulebook(rules), document_of(text), decisions)
}
