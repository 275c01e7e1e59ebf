// What nobody else can learn of a session.
import tasks
import server/scenarios { Reply, TestClient, anonymous }
import server/two_worlds
import ../main { few_rules, with_few_rules }
import ./client {
  NewSession, answer, answer_each, choose, listed, log_in, path_of, post_session, publish, rule,
  send, sign_up, start_session, stem_path,
}

// Ann's secret is a whole session, with an answer and a choice.
fn work_in_secret(ann: TestClient) -> Reply {
  created = post_session(ann, NewSession { title: "Secret", text: "цирк цех" })
  path = path_of(created)
  expect answer(ann, path, "цирк", "secret").status() == 204
  expect choose(ann, path, 5, "hidden").status() == 204
  created
}

test "nobody else can tell that an editor has a session, not even the admin" with scenarios {
  set_time_limit(5m)
  two_worlds.run(with_few_rules, worlds => {
    (ann, bo, chief) = (sign_up("ann"), sign_up("bo"), log_in("chief"))
    own = start_session(bo, "цирк цех")
    secret = worlds.secretly(owner: ann, outsiders: [bo, chief, anonymous()], () => {
      work_in_secret(ann)
    })

    // A write's edition, stem and position have to agree, so the test can't make these up.
    for path in [path_of(secret), own, start_session(bo, "цирк цех")] {
      _ = bo.get("{path}/question")
      for edition in [2, 1] {
        _ = answer(bo, path, "цирк", "sirk", edition)
        _ = choose(bo, path, 5, "sehqa", edition)
      }

      _ = send(bo, path)
      _ = rule(bo, ["цирк secret"])
      _ = bo.delete(stem_path(path, "цирк"))
      _ = bo.delete("{path}/occurrences/5")
    }

    _ = rule(chief, ["цирк secret"])
    _ = publish(chief, 2, few_rules("c"))
  })
}

// The entry for цирк is the same whatever `secret` is, and nothing else in the session is.
fn send_one_entry(ann: TestClient, secret: Str, word: Str) -> Reply {
  created = post_session(ann, NewSession { title: secret, text: "{word} цирк, {secret} фото" })
  path = path_of(created)
  answer_each(ann, path, [("цирк", "sirk"), (word, secret), ("фото", secret)])
  expect send(ann, path).status() == 204 and choose(ann, path, 0, secret).status() == 204
  expect send(ann, path, ["цирк"]).status() == 204
  created
}

test "a linguist learns nothing of a session but the entries that stay sent" with scenarios {
  set_time_limit(5m)
  two_worlds.run(with_few_rules, worlds => {
    (ann, chief) = (sign_up("ann"), log_in("chief"))
    _ = worlds.secretly_either(
      owner: ann,
      outsiders: [chief],
      () => send_one_entry(ann, "secret", "вагон"),
      () => send_one_entry(ann, "hidden", "ат"),
    )

    expect listed(chief) == ["цирк sirk 1 1"]
    for pair in ["фото secret", "вагон secret"] { _ = rule(chief, [pair]) }
  })
}

test "the ids of sessions that start together don't count each other" with scenarios {
  with_few_rules(() => {
    editors = ["ann", "bo", "cy"].map(name => sign_up(name))
    paths = tasks.map_index(3, i => start_session(editors[i], "цирк"))
    expect Set.of(paths.map<Text>(path => path.trim_prefix("/sessions/")[..8])).size == 3
  })
}
