// Servers on which editors have sent entries, for the scenes about proposals and rulings.
import server/scenarios { TestClient }
import ../main { with_few_rules, with_server }
import ./client { answer_each, log_in, send, sign_up, start_session }

// Two editors who have each sent entries from one session, and a linguist.
pub data Senders { ann: TestClient, anns: Text, bo: TestClient, bos: Text, chief: TestClient }

pub fn with_proposals(scene: fn(Senders)) {
  with_server(() => {
    (ann, bo) = (sign_up("ann"), sign_up("bo"))
    anns = start_session(ann, "Цирк келді. Біз циркке бардық. Ол Ермековке цех берді.")
    answer_each(ann, anns, [("цирк", "sirk"), ("цех", "seh"), ("Ермеков", "Ermekov")])
    expect send(ann, anns, ["цирк", "цех"]).status() == 204

    bos = start_session(bo, "цирк пен цех")
    answer_each(bo, bos, [("цирк", "tsirk"), ("цех", "seh")])
    expect send(bo, bos).status() == 204
    scene(Senders { ann, anns, bo, bos, chief: log_in("chief") })
  })
}

// What linguists are shown at the start of `with_proposals`.
pub const first_list: List<Text> = ["цирк sirk 1 2", "цирк tsirk 1 1", "цех seh 2 2"]

// Ann sends all of her glossary, and Bo that of a second session, whose path this returns.
pub fn send_more(senders: Senders) -> Text {
  Senders { ann, anns, bo, .. } = senders
  second = start_session(bo, "Ол Ермековтен компьютерді алды.")
  answer_each(bo, second, [("Ермеков", "ermekov"), ("компьютер", "kompu\u{308}ter")])
  expect send(ann, anns).status() == 204 and send(bo, second).status() == 204
  second
}

// Ann has sent цирк and фото, under rules that are small enough to run many times.
pub fn with_two_entries(scene: fn(TestClient, Text, TestClient)) {
  with_few_rules(() => {
    ann = sign_up("ann")
    path = start_session(ann, "цирк фото")
    answer_each(ann, path, [("цирк", "sirk"), ("фото", "foto")])
    expect send(ann, path).status() == 204
    scene(ann, path, log_in("chief"))
  })
}

// What Ann is shown at the start of `with_two_entries`.
pub const unruled: List<Text> = ["цирк sirk waiting", "фото foto waiting"]
