import server/saved_state
import ./decisions { Decision }
import ./rulebook { Rulebook }
import ./samples { sample_rules }
import ./state { Edition }

// No route can save such a choice now, but a stored session may have one.
test "a choice for the С of a temperature stands until it's withdrawn" {
  viewer = access.writer_for(saved_state.fake_tx("ann", Moment.epoch()))
  var state = State {}
  state.add_edition(1, Edition { published_at: Moment.epoch(), rules: sample_rules() })
  session = Session { title: "Weather", created_at: Moment.epoch() }
  access.add_session(edit state, viewer, "1", session, Original { text: "5°С, 7°С", protected: [] })

  choice = Decision.for_word(Rulebook(sample_rules()), "С", "Celsi")
  access.save_choice(edit state, viewer, "1", 2, choice)
  expect load(state, viewer, "1").text() == "5°Celsi, 7°С"

  access.withdraw_choice(edit state, viewer, "1", 2)
  expect load(state, viewer, "1").text() == "5°С, 7°С"
}
