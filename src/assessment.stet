// Works out where a case stands. Nothing here is saved before the statement is posted, so an open
// case always follows today's catalog and precedents.
import ./cases { Case, Match }
import ./combinations { Combination }
import ./credit { Accepted, Credit }
import ./precedents { Precedent }
import ./questions { Gaps }
import ./reviews { Status }
import ./state { State }
import ./transcript { Transcript }

fn new_match(state: State, combination: Combination, status: Status) -> Match {
  Match { combination, department: state.course(combination.target).department, status }
}

pub data Assessment { matches: List<Match>, credit: Credit }

pub fn assess(state: State, case: Case) -> Assessment {
  // A suggestion earns nothing until it's approved.
  claim if case.statement is none {
    every line in result.credit.awards {
      line.precedent is not none or case.reviews.get(line.combination)?.is_accepted == true
    }
  }

  if case.statement is some(posted) {
    return Assessment { matches: posted.matches, credit: posted.credit }
  }

  var matches = Map<Combination, Match>(), near_misses = Set<Combination>()
  for (id, precedent) in relevant_precedents(state, case.transcript) {
    Precedent { combination, verdict, .. } = precedent
    if precedent.applies_to(case.transcript) {
      // A newer precedent comes later, and replaces an older one.
      status: Status = if verdict is :equivalent { :approved } else { :refused }
      matches[combination] = Match { ..new_match(state, combination, status), precedent: id }
    } else if verdict is :equivalent {
      near_misses.add(combination)
    }
  }

  // A ruling on this student outranks a precedent, but a precedent answers an open question.
  for combination, status in case.reviews {
    invariant every _, each in matches {
      each.precedent is not none or case.reviews.get(each.combination) == each.status
    }

    if status.is_open and matches.has(combination) { continue }
    matches[combination] = new_match(state, combination, status)
  }

  program = state.programs.get(case.program) else panic("no program is removed")
  so_far = credit.tally(case.transcript, accepted(state, matches.values()), program.requirements)

  gaps = Gaps(case.transcript, so_far, program.requirements)
  for combination in case.reviews.keys() {
    edit reviewed = matches[combination]
    if reviewed.status.is_open {
      reviewed.priority = gaps.question(state, combination).priority
    }
  }

  suggestions = gaps.suggestions(state, near_misses, matches.keys())
  for question in suggestions {
    asked = new_match(state, question.combination, :asked)
    matches[question.combination] = Match { ..asked, priority: question.priority }
  }

  Assessment { matches: matches.values(), credit: so_far }
}

fn accepted(state: State, matches: [Match]) -> List<Accepted> {
  claim every each in result {
    any ruled in matches {
      ruled.status.is_accepted
        and ruled.combination == each.combination
        and ruled.precedent == each.precedent
    }
  }

  matches.filter(each => each.status.is_accepted).map(each => Accepted {
    combination: each.combination,
    course: state.course(each.combination.target),
    precedent: each.precedent,
  })
}

// The precedents in force about courses that the student passed, whatever their years and grades.
// Those about the same combination are in the order that they were made.
fn relevant_precedents(state: State, transcript: Transcript) -> List<(Text, Precedent)> {
  transcript.flat_map(course => {
    state.precedents
      .all_with_key(it => it.first_course, (course.institution, course.code))
      .to_list()
      .filter(((_, precedent)) => precedent.combination.locate(transcript) is not none)
  })
}
