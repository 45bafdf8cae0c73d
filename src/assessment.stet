// Works out where a case stands. Nothing here is saved before the statement is posted, so an open
// case always follows today's catalog and precedents.
import json { Json }
import ./cases { Case }
import ./combinations { Combination }
import ./credit { Accepted, Credit }
import ./precedents { Precedent }
import ./questions { Gaps, Priority }
import ./reviews { Status }
import ./state { State }
import ./terms { Code }
import ./transcript { Transcript }

// A combination in a case. It has a `precedent` if one settled it, and a `priority` if it's a
// question that the department has yet to settle.
pub data Match is Json {
  combination: Combination,
  department: Code,
  status: Status,
  precedent: Text? = none,
  priority: Priority? = none,
}

fn Match.new(state: State, combination: Combination, status: Status) -> Match {
  Match { combination, department: state.course(combination.target).department, status }
}

pub data Assessment { matches: List<Match>, credit: Credit }

pub fn assess(state: State, case: Case) -> Assessment {
  var matches = Map<Combination, Match>(), near_misses = Set<Combination>()
  for (id, precedent) in relevant_precedents(state, case.transcript) {
    Precedent { combination, verdict, .. } = precedent
    if precedent.applies_to(case.transcript) {
      // A newer precedent comes later, and replaces an older one.
      status: Status = if verdict is :equivalent { :approved } else { :refused }
      matches[combination] = Match { ..Match(state, combination, status), precedent: id }
    } else if verdict is :equivalent {
      near_misses.add(combination)
    }
  }

  // A ruling on this student outranks a precedent, but a precedent answers an open question.
  for combination, status in case.reviews {
    if status.is_open and matches.has(combination) { continue }
    matches[combination] = Match(state, combination, status)
  }

  program = state.programs.get(case.program) else panic("no program is removed")
  so_far = credit.tally(case.transcript, accepted(state, matches.values()), program.requirements)

  gaps = Gaps(case.transcript, so_far, program.requirements)
  for combination in case.reviews.keys() {
    edit reviewed = matches[combination]
    if reviewed.status.is_open {
      reviewed.priority = gaps.question(state, combination).priority
    }
  }

  suggestions = gaps.suggestions(state, near_misses, combination => matches.has(combination))
  for question in suggestions {
    asked = Match(state, question.combination, :asked)
    matches[question.combination] = Match { ..asked, priority: question.priority }
  }

  Assessment { matches: matches.values(), credit: so_far }
}

fn accepted(state: State, matches: [Match]) -> List<Accepted> {
  matches.filter(each => each.status.is_accepted).map(each => Accepted {
    combination: each.combination,
    course: state.course(each.combination.target),
    precedent: each.precedent,
  })
}

// The precedents in force about courses that the student passed, whatever their years and grades.
// Those about the same combination are in the order that they were made.
fn relevant_precedents(state: State, transcript: Transcript) -> List<(Text, Precedent)> {
  transcript.flat_map(course => {
    state.precedents
      .all_with_key(it => it.first_course, (course.institution, course.code))
      .to_list()
      .filter(((_, precedent)) => precedent.combination.locate(transcript) is not none)
  })
}
