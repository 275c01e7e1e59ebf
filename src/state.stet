// The stored data, and the rules that every change to it has to pass.
import server/private_rows { Private }
import server/saved_state { Tx }
import server/store
import ./access
import ./decisions { Answer, Decision }
import ./document { Document }
import ./proposals { Reason, Reasons, Sent }
import ./rulebook { Rules }
import ./spans { Span }

// Each editor's quotas.
const max_sessions = 200
const max_decisions = 100_000

pub data Edition { published_at: Moment, rules: Rules }

pub type Title = Text where 1 <= it.char_count() <= 200
pub data Session { title: Title, created_at: Moment }

// What's protected is settled when the session starts, so no change of rules can touch it.
pub data Original {
  text: Text,
  protected: List<Span>,
  // This is true for a new session. The default is for one that was saved while ХІХғ was one word,
  // which it may have answers about.
  splits_numerals: Bool = false,
}

pub fn Original.document(self) -> Document { Document(@text, @protected, @splits_numerals) }

pub data SentIndexes { stem: store.Index<Text> }

pub SentIndexes is store.Indexes<(Text, Text, Text), Sent> {
  fn add_keys(edit self, key: (Text, Text, Text), _sent: Sent) { @stem.add(key.2) }
}

// The key of each private row begins with its editor's id and its session's id.
pub type State {
  pub editions: store.Table<Int, Edition> = store.Table(),  // numbered from 1
  pub sessions: store.Table<(Text, Text), Private<Session>> = store.Table(),
  pub originals: store.Table<(Text, Text), Private<Original>> = store.Table(),
  pub answers: store.Table<(Text, Text, Text), Private<Answer>> = store.Table(),   // by stem
  pub choices: store.Table<(Text, Text, Int), Private<Decision>> = store.Table(),  // by position
  // These have the keys of their answers. They aren't private, since they're for the linguists.
  pub sent: store.Table<(Text, Text, Text), Sent, store.InMemory, SentIndexes> = store.Table(),
  pub declined: store.Table<(Text, Text), Reason> = store.Table(),  // by stem and spelling
}

pub State is store.Tables

pub const database = saved_state.Database<State>.new()

// This is 0 until rules are first published.
pub fn State.latest_edition(self) -> Int { @editions.size() }

pub fn State.edition(self, number: Int) -> Edition? { @editions.get(number) }

pub fn State.add_edition(edit self, number: Int, take edition: Edition) {
  @editions.insert(number, edition)
}

pub fn State.reasons(self, stem: Str) -> Reasons {
  Map.of(@declined.all().under(stem).to_list(), ((key, reason)) => (key.1, reason))
}

pub fn State.decline(edit self, stem: Str, latin: Str, reason: Reason) {
  @declined.put((stem, latin), reason)
}

fn State.decision_count(self, editor: Str) -> Int {
  @answers.count_under(editor) + @choices.count_under(editor)
}

pub fn State.remove_session(edit self, editor: Str, id: Str) {
  // A new table won't compile until it's listed here.
  State { editions: _, sessions: _, originals: _, answers: _, choices: _, sent: _, declined: _ } =
    self
  @sessions.remove((editor, id))
  @originals.remove((editor, id))
  _ = @answers.remove_range(:under((editor, id)))
  _ = @choices.remove_range(:under((editor, id)))
  _ = @sent.remove_range(:under((editor, id)))
}

// Deletes a removed member's rows. The library calls it as that member.
pub fn State.remove_member(edit self, edit tx: Tx, _member_id: Str) {
  // A new table won't compile until it's listed here.
  State { editions: _, sessions: _, originals: _, answers: _, choices: _, sent: _, declined: _ } =
    self
  _ = @sessions.remove_range(:under(tx.user_id))
  _ = @originals.remove_range(:under(tx.user_id))
  _ = @answers.remove_range(:under(tx.user_id))
  _ = @choices.remove_range(:under(tx.user_id))
  _ = @sent.remove_range(:under(tx.user_id))
}

pub State is saved_state.Stored {
  keeps_members = true

  fn rules(before: State, after: State, edit tx: Tx) {
    // A new table won't compile until it's listed here.
    State { editions, sessions, originals, answers, choices, sent, declined } = after
    editor = tx.user_id

    by_linguist = editions.all_changes(before.editions, (_, _, _) => tx.role >= access.linguist)
    kept_by_linguist = tx.keeps_rule("only a linguist publishes rules", by_linguist)
    proved require kept_by_linguist

    only_added = editions.all_changes(before.editions, (number, _, _) => {
      number == before.latest_edition() + 1
    })

    kept_only_added = tx.keeps_rule("editions are added in order, and never altered", only_added)
    proved require kept_only_added

    declined_by_linguist = declined.all_changes(before.declined, (_, _, now) => {
      tx.role >= access.linguist and now is not none
    })

    kept_declined = tx.keeps_rule("only a linguist declines, and for good", declined_by_linguist)
    proved require kept_declined

    own_sessions = sessions.all_changes(before.sessions, ((owner, _), _, row) => {
      owner == editor and is_owned_by(row, editor)
    })

    own_originals = originals.all_changes(before.originals, ((owner, _), _, row) => {
      owner == editor and is_owned_by(row, editor)
    })

    kept_own_sessions =
      tx.keeps_rule("an editor changes only their own sessions", own_sessions and own_originals)
    proved require kept_own_sessions

    own_answers = answers.all_changes(before.answers, ((owner, id, _), _, row) => {
      owner == editor and is_owned_by(row, editor) and (row is none or sessions.has((owner, id)))
    })

    own_choices = choices.all_changes(before.choices, ((owner, id, _), _, row) => {
      owner == editor and is_owned_by(row, editor) and (row is none or sessions.has((owner, id)))
    })

    kept_own_decisions =
      tx.keeps_rule("an editor decides only in their own sessions", own_answers and own_choices)
    proved require kept_own_decisions

    own_entries = sent.all_changes(before.sent, (key, _, row) => {
      key.0 == editor and (row is none or answers.has(key))
    })

    kept_own_entries = tx.keeps_rule("an editor sends only their own answers", own_entries)
    proved require kept_own_entries

    is_taken_back = answers.all_changes(before.answers, (key, _, _) => not sent.has(key))
    kept_is_taken_back = tx.keeps_rule("an entry doesn't outlast its answer", is_taken_back)
    proved require kept_is_taken_back

    is_fixed = originals.all_changes(before.originals, (_, was, now) => was is none or now is none)
    kept_is_fixed = tx.keeps_rule("an original is never altered", is_fixed)
    proved require kept_is_fixed

    tx.guard_rule(
      "an editor's sessions are within their quota",
      sessions.count_under(editor) <= max(max_sessions, before.sessions.count_under(editor)),
      message: "You have too many sessions. Delete one first.",
    )

    tx.guard_rule(
      "an editor's decisions are within their quota",
      after.decision_count(editor) <= max(max_decisions, before.decision_count(editor)),
      message: "You have too many decisions. Delete a session first.",
    )
  }
}

// A row's owner decides who can read it. None stands for a row that was removed.
fn is_owned_by<T>(row: Private<T>?, editor: Str) -> Bool {
  if row is some(saved) { saved.owner == editor } else { true }
}
