// Proves that what access.stet gives a viewer, refusals and order included, doesn't depend on
// anyone else's rows. Handlers have no other way to those tables. Add each new read here.
import error
import ./access { Viewer }
import ./state { State }

// The two states may differ in any way, except in the rows under this editor's id.
spec fn agree_about(a: State, b: State, editor: Str) -> Bool {
  every id: Text {
    identical(a.sessions.row((editor, id)), b.sessions.row((editor, id)))
      and identical(a.originals.row((editor, id)), b.originals.row((editor, id)))
      and every stem: Text {
        identical(a.answers.row((editor, id, stem)), b.answers.row((editor, id, stem)))
          and identical(a.sent.row((editor, id, stem)), b.sent.row((editor, id, stem)))
      }
      and every at: Int {
        identical(a.choices.row((editor, id, at)), b.choices.row((editor, id, at)))
      }
  }
}

type Outcome<T> = given(T) | refused(error.Error)

fn outcome<T>(read: fn() -> T fails error.Error) -> Outcome<T> {
  :given(read() catch refusal { return :refused(refusal) })
}

pub proof fn others_change_no_list(a: State, b: State, viewer: Viewer) {
  require agree_about(a, b, viewer.editor())
  claim access.session_ids(a, viewer) == access.session_ids(b, viewer)

  same_members_sorted(
    a.sessions.keys_in(:under(viewer.editor())),
    b.sessions.keys_in(:under(viewer.editor())),
    (x, y) => x < y,
  )
}

pub proof fn others_change_no_session(a: State, b: State, viewer: Viewer, id: Str) {
  require agree_about(a, b, viewer.editor())
  claim identical(
    outcome(() => access.session(a, viewer, id)),
    outcome(() => access.session(b, viewer, id)),
  )

  claim identical(
    outcome(() => access.original(a, viewer, id)),
    outcome(() => access.original(b, viewer, id)),
  )
}

pub proof fn others_change_no_decisions(a: State, b: State, viewer: Viewer, id: Str) {
  require agree_about(a, b, viewer.editor())
  claim identical(
    outcome(() => access.decisions(a, viewer, id)),
    outcome(() => access.decisions(b, viewer, id)),
  )

  same_answers(a, b, viewer, id)
  same_choices(a, b, viewer, id)
}

pub proof fn others_change_no_proposal(a: State, b: State, viewer: Viewer, id: Str) {
  require agree_about(a, b, viewer.editor())
  claim identical(access.proposal(a, viewer, id), access.proposal(b, viewer, id))

  key: (Text, Text) = (viewer.editor(), id)
  (in_a, in_b) = (a.sent.keys_in(:under(key)), b.sent.keys_in(:under(key)))
  keys_ascend(in_a)
  keys_ascend(in_b)
  same_members_sorted(in_a, in_b, (x, y) => x < y)
}

proof fn same_answers(a: State, b: State, viewer: Viewer, id: Str) {
  require agree_about(a, b, viewer.editor())
  claim identical(access.answer_rows(a, viewer, id), access.answer_rows(b, viewer, id))

  key: (Text, Text) = (viewer.editor(), id)
  (in_a, in_b) = (a.answers.keys_in(:under(key)), b.answers.keys_in(:under(key)))
  keys_ascend(in_a)
  keys_ascend(in_b)
  same_members_sorted(in_a, in_b, (x, y) => x < y)
}

proof fn same_choices(a: State, b: State, viewer: Viewer, id: Str) {
  require agree_about(a, b, viewer.editor())
  claim identical(access.choice_rows(a, viewer, id), access.choice_rows(b, viewer, id))

  key: (Text, Text) = (viewer.editor(), id)
  (in_a, in_b) = (a.choices.keys_in(:under(key)), b.choices.keys_in(:under(key)))
  keys_ascend(in_a)
  keys_ascend(in_b)
  prove every found in in_a { b.choices.row(found) is not none and in_b.has(found) }
  prove every found in in_b { a.choices.row(found) is not none and in_a.has(found) }
  same_members_sorted(in_a, in_b, (x, y) => x < y)
}

proof fn keys_ascend<K: Ordered>(keys: [K]) {
  require every i in 1..keys.size { keys[i - 1] < keys[i] }
  claim keys.strictly_sorted((x, y) => x < y)
  decreases keys.size

  if keys.size > 1 {
    last = keys.size - 1
    keys_ascend(keys[..last])
  }
}
