// How a route saves a precedent. Each of these also keeps the queues in step with it.
import server/saved_state { Tx }
import ./precedents { Precedent }
import ./queues
import ./state { State }

// Returns the new precedent's id.
pub fn add_precedent(edit state: State, edit tx: Tx, precedent: Precedent) -> Text {
  id = tx.new_id()
  state.precedents.insert(id, precedent)
  queues.mark_stale_for_precedent(edit state, tx, precedent)
  id
}

// The row is kept, since posted statements may cite it. Returns it as it now is.
pub fn retire_precedent(edit state: State, tx: Tx, id: Str, stated: Precedent) -> Precedent {
  retired = Precedent { ..stated, is_retired: true }
  state.precedents.put(id, retired)
  queues.mark_stale_for_precedent(edit state, tx, retired)
  retired
}
