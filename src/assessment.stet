// Works out where a case stands. Nothing here is saved before the statement is posted, so an open
// case always follows today's catalog and precedents.
import json { Json }
import ./cases { Case }
import ./combinations { Combination }
import ./credit { Accepted, Credit }
import ./precedents { Precedent }
import ./state { State }
import ./terms { Code }
import ./transcript { Transcript }

pub type Status = approved | refused

// A combination in a case, and the id of the precedent that settled it, if one did.
pub data Match is Json {
  combination: Combination,
  department: Code,
  status: Status,
  precedent: Text? = none,
}

pub data Assessment { matches: List<Match>, credit: Credit }

pub fn assess(state: State, case: Case) -> Assessment {
  var matches = Map<Combination, Match>()
  for (id, precedent) in relevant_precedents(state, case.transcript) {
    if not precedent.applies_to(case.transcript) { continue }

    // A newer precedent comes later, and replaces an older one.
    matches[precedent.combination] = Match {
      combination: precedent.combination,
      department: state.course(precedent.combination.target).department,
      status: if precedent.verdict is :equivalent { :approved } else { :refused },
      precedent: id,
    }
  }

  program = state.programs.get(case.program) else panic("no program is removed")
  accepted = matches.values().filter(each => each.status is :approved).map(each => Accepted {
    combination: each.combination,
    course: state.course(each.combination.target),
    precedent: each.precedent,
  })

  Assessment {
    matches: matches.values(),
    credit: credit.tally(case.transcript, accepted, program.requirements),
  }
}

// The precedents in force about courses that the student passed, whatever their years and grades.
// Those about the same combination are in the order that they were made.
fn relevant_precedents(state: State, transcript: Transcript) -> List<(Text, Precedent)> {
  transcript.flat_map(course => {
    state.precedents
      .all_with_key(it => it.first_course, (course.institution, course.code))
      .to_list()
      .filter(((_, precedent)) => precedent.combination.locate(transcript) is not none)
  })
}
