// How a route saves a case or a precedent. Each of these also keeps the queues in step with it.
//
// A route that changes a case does four things inside `database.write`, in this order, which is
// also the order of its errors:
// 1. It gets the case's File from access.stet, which refuses anyone who may not make that change.
// 2. It takes the case from `File.open_case`, which refuses a posted case or an old version.
// 3. It changes that copy, or fails if the case doesn't allow it.
// 4. It passes it to `save_case`.
import server/private_rows
import server/saved_state { Tx }
import ./access { File }
import ./cases { Case }
import ./entries { Step }
import ./precedents { Precedent }
import ./queues
import ./reviews { Note }
import ./state { State }

// Saves a case, adds `steps` to its history and updates its rows in the queues. Returns its File as
// the sender would now read it, and fails if the change leaves them no part in it.
//
// It's inline so that each route has to prove what `State.put_case` requires.
pub inline fn save_case(
  edit state: State,
  edit tx: Tx,
  student: Str,
  take case: Case,
  steps: [Step] = [],
  note: Note = "",
) -> File {
  claim state.cases.row(student)?.read(private_rows.read_as(student)) is some(saved)
    and identical(saved, old case)

  state.put_case(tx, student, case)
  for step in steps { state.record(edit tx, student, step, note) }
  file = access.writer_for(state, tx).file_of(state, student)
  queues.update(edit state, student, file.assessment.matches, file.case.withholdings)
  file
}

// A quicker `save_case`, for a case that differs from `earlier`'s only in its withholdings. Those
// change no match, so it needn't be assessed again.
pub inline fn save_withholding(
  edit state: State,
  edit tx: Tx,
  student: Str,
  earlier: File,
  case: Case,
  step: Step,
  note: Note,
) {
  proved require identical(case, Case { ..earlier.case, withholdings: case.withholdings })

  state.put_case(tx, student, case)
  state.record(edit tx, student, step, note)
  queues.update(edit state, student, earlier.assessment.matches, case.withholdings)
}

// Returns the new precedent's id.
pub fn add_precedent(edit state: State, edit tx: Tx, precedent: Precedent) -> Text {
  id = tx.new_id()
  state.precedents.insert(id, precedent)
  queues.mark_stale_for_precedent(edit state, tx, precedent)
  id
}

// The row is kept, since posted statements may cite it. Returns it as it now is.
pub fn retire_precedent(edit state: State, tx: Tx, id: Str, stated: Precedent) -> Precedent {
  retired = Precedent { ..stated, is_retired: true }
  state.precedents.put(id, retired)
  queues.mark_stale_for_precedent(edit state, tx, retired)
  retired
}
