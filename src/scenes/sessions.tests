// Starting, listing and deleting sessions.
import tasks
import server/scenarios { kill, start }
import ../main { with_no_rules, with_server }
import ./client { NewSession, path_of, post_session, sign_up }

test "a session is started once for each idempotency key, even across a crash" with scenarios {
  with_server(() => {
    ann = sign_up("ann").with_header("idempotency-key", "k")
    first = post_session(ann, NewSession { text: "Жарлық" })
    expect first.status() == 201

    kill()
    start([])
    expect path_of(post_session(ann, NewSession { text: "Жарлық" })) == path_of(first)
  })
}

test "an editor lists, reads and deletes their own sessions" with scenarios {
  with_server(() => {
    (ann, bo) = (sign_up("ann"), sign_up("bo"))
    path = path_of(post_session(ann, NewSession { title: "Decree", text: "Жарлық" }))
    expect ann.get("/sessions").text_at("sessions.0.title") == "Decree"
    expect ann.get(path).text_at("title") == "Decree"

    expect bo.get("/sessions").int_at("sessions.size") == 0
    expect bo.get(path).status() == 404 and bo.delete(path).status() == 404

    statuses = simulate(only: [], () => tasks.map_index(2, _ => ann.delete(path).status()))
    expect statuses.has(204) and statuses.has(404)
    expect ann.get(path).status() == 404
  })
}

test "a session needs rules, and words of at most 100 letters" with scenarios {
  with_no_rules(() => {
    ann = sign_up("ann")
    for (size, code) in [(100, "no_rules"), (101, "word_too_long")] {
      expect post_session(ann, NewSession { text: "а".repeat(size) }).text_at("error") == code
    }
  })
}
