import ./cases { Case }
import ./catalog { Course, Program }
import ./samples { combination, old_course }
import ./transcript { Transcript }

test "questions that an earlier release saved are worked out again" {
  var state = State(), tx = saved_state.fake_tx("rita", Moment.epoch())
  state.catalog.put("T", Course { title: "New", department: "ANY", credits: 4, topics: ["a"] })
  state.programs.put("BSC", Program { title: "Science", requirements: [] })
  transcript: Transcript = [old_course("C1", topics: "a"), old_course("C1L", 1, topics: "a")]
  state.posts.put("rita", :registrar)
  state.save_case(tx, "ann", Case { program: "BSC", transcript })
  lecture_alone = Match { combination: combination("C1", "T"), department: "ANY", status: :asked }
  update(edit state, "ann", [lecture_alone], Map())
  state.queues_edition = each(0, 2)
  expect state.queues_edition != edition

  adopt_edition(edit state, tx)
  for student in state.stale.all().keys() { refresh(edit state, edit tx, student) }
  first = state.waiting.get(("ann", 0))?.read(private_rows.read_as("ANY"))
  expect first?.subject == :combination(combination("C1 C1L", "T"))
    and state.queues_edition == edition
}
