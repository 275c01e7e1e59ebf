// These tests run the real server on a simulated network, disk and clock.
import tasks
import server/access_test { Customer }
import server/request_search
import server/scenarios { TestClient, anonymous, as_user, day, kill, start, wait }

fn with_server(scene: fn()) { scenarios.run(main, scene) }

fn sign_up(name: Str) -> TestClient { signed_in_by("/join", name) }

fn log_in(name: Str) -> TestClient { signed_in_by("/login", name) }

fn signed_in_by(path: Str, name: Str) -> TestClient {
  as_user(name).with_login(anonymous().post(path, "name={name}&password={name}+password", :form))
}

test "a session is started once for each idempotency key, even across a crash" with scenarios {
  with_server(() => {
    ann = sign_up("ann").with_header("idempotency-key", "k")
    first = ann.post("/sessions", `{"title":"Decree"}`)
    expect first.status() == 201

    kill()
    start([])
    expect ann.post("/sessions", `{"title":"Decree"}`).text_at("id") == first.text_at("id")
  })
}

test "an editor lists, reads and deletes their own sessions" with scenarios {
  with_server(() => {
    (ann, bo) = (sign_up("ann"), sign_up("bo"))
    path = "/sessions/{ann.post("/sessions", `{"title":"Decree"}`).text_at("id")}"
    expect ann.get("/sessions").text_at("sessions.0.title") == "Decree"
    expect ann.get(path).text_at("title") == "Decree"

    expect bo.get("/sessions").int_at("sessions.size") == 0
    expect bo.get(path).status() == 404 and bo.delete(path).status() == 404

    statuses = simulate(only: [], () => tasks.map_index(2, _ => ann.delete(path).status()))
    expect statuses.has(204) and statuses.has(404)
    expect ann.get(path).status() == 404
  })
}

test "an old login needs the password to delete the account" with scenarios {
  with_server(() => {
    ann = sign_up("ann")
    wait(day)
    expect ann.delete("/me").status() == 403
    expect ann.call("DELETE", "/me", `{"password":"ann password"}`).status() == 204
  })
}

// The tests below find each route by themselves, and copy the requests that this sends.
fn set_up_customer(name: Str) -> Customer {
  (editor, spare) = (sign_up(name), log_in(name))
  Customer { people: [editor], leavers: [(spare, spare.new_request("POST", "/logout", ""))] }
}

test "each route keeps editors apart" with scenarios {
  set_time_limit(5m)
  access_test.run(with_server, set_up_customer)
}

test "no sequence of requests breaks a rule" (seed: request_search.Seed) with scenarios {
  request_search.run(with_server, seed, set_up_customer)
}
