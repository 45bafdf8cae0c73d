// Whose refusal an appeal is against, since they may be a dean by the time that it's heard. This
// goes by the history and the precedents, from which nothing is ever removed.
import server/private_rows { Reader }
import ./cases { Case }
import ./combinations { Combination }
import ./entries { Subject }
import ./state { State }
import ./transcript { CourseId, Transcript }

// Whether each appeal that `member` ends by this change is against someone else's refusal. A
// correction that sets one aside doesn't decide it.
pub spec fn gives_second_opinions_spec(
  state: State,
  member: Text,
  reader: Reader,
  was: Case,
  now: Case,
) -> Bool {
  opaque
  of_refusals = every combination: Combination {
    if was.reviews.get(combination) is some(:appealed)
        and now.reviews.get(combination) is some(status)
        and status is not :appealed {
      not has_refused_spec(state, member, reader, was.transcript, :combination(combination))
    }
  }

  of_withholdings = every course: CourseId {
    if was.withholdings.get(course) is some(:appealed)
        and now.withholdings.get(course) is some(status)
        and status is not :appealed {
      not has_refused_spec(state, member, reader, was.transcript, :course(course))
    }
  }

  of_refusals and of_withholdings
}

pub fn gives_second_opinions(
  state: State,
  member: Text,
  reader: Reader,
  was: Case,
  now: Case,
) -> Bool {
  claim result == gives_second_opinions_spec(state, member, reader, was, now)

  of_refusals = now.reviews.all((combination, status) => {
    is_decided = was.reviews.get(combination) is some(:appealed) and status is not :appealed
    not (is_decided
      and has_refused(state, member, reader, was.transcript, :combination(combination)))
  })

  of_withholdings = now.withholdings.all((course, status) => {
    is_decided = was.withholdings.get(course) is some(:appealed) and status is not :appealed
    not (is_decided and has_refused(state, member, reader, was.transcript, :course(course)))
  })

  of_refusals and of_withholdings
}

// Whether `member` ever refused a combination to the student whose rows `reader` reads, or withheld
// a course from them.
pub spec fn has_refused_spec(
  state: State,
  member: Text,
  reader: Reader,
  transcript: Transcript,
  subject: Subject,
) -> Bool {
  opaque
  refused_by_ruling_spec(state, member, reader, subject)
    or (subject is :combination(combination)
      and refused_by_precedent_spec(state, member, transcript, combination))
}

pub fn has_refused(
  state: State,
  member: Text,
  reader: Reader,
  transcript: Transcript,
  subject: Subject,
) -> Bool {
  claim result == has_refused_spec(state, member, reader, transcript, subject)

  refused_by_ruling(state, member, reader, subject)
    or (subject is :combination(combination)
      and refused_by_precedent(state, member, transcript, combination))
}

spec fn refused_by_ruling_spec(
  state: State,
  member: Text,
  reader: Reader,
  subject: Subject,
) -> Bool {
  any id: Text {
    state.history.row((reader.owner, id))?.read(reader) is some(entry)
      and entry.by == member
      and entry.step.subject() == subject
      and entry.step is :review(_, :refuse | :revoke) | :withholding(_, :withhold)
  }
}

fn refused_by_ruling(state: State, member: Text, reader: Reader, subject: Subject) -> Bool {
  claim result == refused_by_ruling_spec(state, member, reader, subject)

  for row in state.history.all().under(reader.owner) {
    stored = row.value()
    entry = stored.read(reader) else panic("a row is kept under its student's id")
    if entry.by == member and entry.step.is_refusal() and entry.step.subject() == subject {
      prove state.history.row((reader.owner, row.key().1)) == stored
      return true
    }
  }

  false
}

spec fn refused_by_precedent_spec(
  state: State,
  member: Text,
  transcript: Transcript,
  combination: Combination,
) -> Bool {
  any id: Text {
    state.precedents.row(id) is some(precedent)
      and precedent.author == member
      and precedent.combination == combination
      and precedent.verdict is :not_equivalent
      and precedent.covers(transcript)
  }
}

fn refused_by_precedent(
  state: State,
  member: Text,
  transcript: Transcript,
  combination: Combination,
) -> Bool {
  claim result == refused_by_precedent_spec(state, member, transcript, combination)

  written = state.precedents.all_with_key(it => it.refusal, (member, combination.target)).to_list()
  written.any(((_, each)) => each.combination == combination and each.covers(transcript))
}
