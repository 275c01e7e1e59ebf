// Appointing linguists, and deleting an account.
import json
import tasks
import server/scenarios { day, wait }
import ../main { few_rules, with_few_rules, with_no_rules, with_server }
import ../samples { sample_rules }
import ./client { answer, log_in, publish, sign_up, start_session, text_of }

test "only those appointed as linguists publish rules" with scenarios {
  with_no_rules(() => {
    (chief, li) = (log_in("chief"), sign_up("li"))
    expect li.get("/rules").status() == 404
    expect publish(li, 1, sample_rules()).status() == 403
    expect li.put("/linguists/li", "").status() == 403

    expect chief.put("/linguists/li", "").status() == 204
    expect publish(li, 1, sample_rules()).status() == 201
    expect li.delete("/linguists/chief").status() == 403

    expect chief.delete("/linguists/li").status() == 204
    expect publish(li, 2, sample_rules()).status() == 403
    expect li.get("/rules").json_at("rules") == json.encode(sample_rules())
  })
}

test "a linguist who's being dismissed publishes or is refused" with scenarios {
  with_few_rules(() => {
    (chief, li) = (log_in("chief"), sign_up("li"))
    expect chief.put("/linguists/li", "").status() == 204
    statuses = simulate(only: [], () => tasks.map_index(2, i => {
      if i == 0 {
        chief.delete("/linguists/li").status()
      } else {
        publish(li, 2, few_rules("c")).status()
      }
    }))

    expect (statuses, chief.get("/rules").int_at("edition")) is ([204, 201], 2) | ([204, 403], 1)
  })
}

test "an old login needs the password to delete the account" with scenarios {
  with_server(() => {
    ann = sign_up("ann")
    wait(day)
    expect ann.delete("/me").status() == 403
    expect ann.call("DELETE", "/me", `{"password":"ann password"}`).status() == 204
  })
}

test "whoever takes a deleted account's name gets none of its sessions" with scenarios {
  with_server(() => {
    (ann, bo) = (sign_up("ann"), sign_up("bo"))
    (anns, bos) = (start_session(ann, "цирк"), start_session(bo, "цирк"))
    expect answer(bo, bos, "цирк", "sirk").status() == 204
    expect ann.delete("/me").status() == 204

    namesake = sign_up("ann")
    expect namesake.get("/sessions").int_at("sessions.size") == 0
    expect namesake.get(anns).status() == 404 and ann.get(anns).status() == 401
    expect text_of(bo, bos) == "sirk"
  })
}
