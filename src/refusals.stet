// Whose refusal an appeal is against, since they may be a dean by the time that it's heard. This
// goes by the history and the precedents, from which nothing is ever removed.
import server/private_rows { Reader }
import ./combinations { Combination }
import ./state { State }
import ./transcript { Transcript }

// Whether `member` ever refused a combination to the student whose rows `reader` reads.
pub fn has_refused(
  state: State,
  member: Text,
  reader: Reader,
  transcript: Transcript,
  combination: Combination,
) -> Bool {
  by_ruling(state, member, reader, combination)
    or by_precedent(state, member, transcript, combination)
}

fn by_ruling(state: State, member: Text, reader: Reader, combination: Combination) -> Bool {
  for row in state.history.all().under(reader.owner) {
    stored = row.value()
    entry = stored.read(reader) else panic("a row is kept under its student's id")
    if entry.by == member
        and entry.combination == combination
        and entry.action is :refuse | :revoke {
      return true
    }
  }

  false
}

fn by_precedent(
  state: State,
  member: Text,
  transcript: Transcript,
  combination: Combination,
) -> Bool {
  written = state.precedents.all_with_key(it => it.refusal, (member, combination.target)).to_list()
  written.any(((_, each)) => each.combination == combination and each.covers(transcript))
}
