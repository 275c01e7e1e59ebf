// What an editor has decided in one session.

pub data Decision { latin: Text }

// `not_a_stem` says that the words only look as if they ended in suffixes. It spells nothing.
pub type Answer = spelled(Decision) | not_a_stem

// A choice is for one occurrence, and is found by where that starts.
pub data Decisions { stems: Map<Text, Answer> = Map(), choices: Map<Int, Decision> = Map() }
