// Works out where a case stands. Nothing here is saved before the statement is posted, so an open
// case always follows today's catalog and precedents.
import ./audit
import ./cases { Case, Match }
import ./combinations { Combination }
import ./credit { Accepted, Credit }
import ./elective_credit { Policy }
import ./precedents { Precedent }
import ./questions { Gaps }
import ./reviews { Reviews, Status }
import ./state { State }
import ./transcript { Transcript }

// A match goes to the department that has its new course today.
pub spec fn is_routed(state: State, routed: Match) -> Bool {
  state.catalog.row(routed.combination.target)?.department == routed.department
}

fn new_match(state: State, combination: Combination, status: Status) -> Match {
  claim is_routed(state, result)

  Match { combination, department: state.course(combination.target).department, status }
}

// Whether `id` is the newest of the precedents about a combination that apply to this transcript.
spec fn governs(state: State, id: Text, combination: Combination, transcript: Transcript) -> Bool {
  is_applicable(state, id, combination, transcript) and every other: Text {
    if is_applicable(state, other, combination, transcript) { other <= id }
  }
}

spec fn is_applicable(
  state: State,
  id: Text,
  combination: Combination,
  transcript: Transcript,
) -> Bool {
  state.precedents.row(id) is some(precedent)
    and precedent.combination == combination
    and precedent.applies_to(transcript)
}

// Whether a combination is accepted for this student by the precedent that's cited, or by their own
// ruling if none is.
pub spec fn is_accepted_spec(
  state: State,
  transcript: Transcript,
  reviews: Reviews,
  combination: Combination,
  cited: Text?,
) -> Bool {
  match cited {
    none => reviews.get(combination) is some(:approved | :granted)
    some(id) => reviews.get(combination) is none | some(:asked | :needs_syllabus)
      and governs(state, id, combination, transcript)
      and state.precedents.row(id)?.verdict is some(:equivalent)
  }
}

// Whether a match has the verdict of the precedent that governs it.
spec fn follows_precedent(state: State, transcript: Transcript, settled: Match) -> Bool {
  settled.precedent is some(id)
    and governs(state, id, settled.combination, transcript)
    and (state.precedents.row(id)?.verdict, settled.status) is (some(:equivalent), :approved)
      | (some(:not_equivalent), :refused)
}

pub data Assessment { matches: List<Match>, credit: Credit }

// A case shows each ruling and appeal as it's stored, and no appeal that wasn't made.
pub spec fn shows_reviews(matches: [Match], reviews: Reviews) -> Bool {
  opaque
  none_is_missing = every combination, _ in reviews {
    any each in matches { each.combination == combination }
  }

  none_is_missing and every each in matches { follows_review(each, reviews) }
}

spec fn follows_review(shown: Match, reviews: Reviews) -> Bool {
  match reviews.get(shown.combination) {
    none | some(:asked | :needs_syllabus) => shown.status is not :appealed | :granted | :denied
    some(settled) => shown.status == settled
  }
}

pub fn assess(state: State, case: Case) -> Assessment {
  claim if case.statement is none { audit.passes_spec(state, case, result.credit) }
  claim if case.statement is none { shows_reviews(result.matches, case.reviews) }
  claim if case.statement is none {
    every each in result.matches { is_routed(state, each) }
  }

  claim if case.statement is some(posted) { result.credit == posted.credit }

  if case.statement is some(posted) {
    return Assessment { matches: posted.matches, credit: posted.credit }
  }

  var near_misses = Set<Combination>()
  var matches = apply_precedents(state, case.transcript, edit near_misses)
  apply_reviews(state, case, edit matches)

  prove every _, each in matches {
    if each.status.is_accepted {
      is_accepted_spec(state, case.transcript, case.reviews, each.combination, each.precedent)
    }
  }

  program = state.programs.get(case.program) else panic("no program is removed")
  policy = Policy { electives: program.electives, withholdings: case.withholdings }
  so_far =
    credit.tally(case.transcript, accepted(state, matches.values()), program.requirements, policy)

  prove every award in so_far.awards {
    is_accepted_spec(state, case.transcript, case.reviews, award.combination, award.precedent)
  }

  gaps = Gaps(case.transcript, so_far, program.requirements)
  for combination in case.reviews.keys() {
    invariant every key, each in matches {
      each.combination == key and follows_review(each, case.reviews)
    }

    invariant every _, each in matches { is_routed(state, each) }
    invariant every key, _ in case.reviews { matches.has(key) }

    edit reviewed = matches[combination]
    if reviewed.status.is_open {
      reviewed.priority = gaps.question(state, combination).priority
    }
  }

  suggestions = gaps.suggestions(state, near_misses, matches.keys())
  for question in suggestions {
    invariant every key, each in matches {
      each.combination == key and follows_review(each, case.reviews)
    }

    invariant every _, each in matches { is_routed(state, each) }
    invariant every key, _ in case.reviews { matches.has(key) }

    if matches.has(question.combination) { panic("what's already in the case isn't suggested") }
    asked = new_match(state, question.combination, :asked)
    matches[question.combination] = Match { ..asked, priority: question.priority }
  }

  Assessment { matches: matches.values(), credit: so_far }
}

// Returns the matches that precedents settle, and adds to `near_misses` the combinations that one
// accepts for other years or grades.
fn apply_precedents(
  state: State,
  transcript: Transcript,
  edit near_misses: Set<Combination>,
) -> Map<Combination, Match> {
  claim every combination, each in result {
    each.combination == combination and follows_precedent(state, transcript, each)
  }

  claim every _, each in result { is_routed(state, each) }

  // No precedent that applies is overlooked.
  claim every id: Text, combination: Combination {
    if is_applicable(state, id, combination, transcript) { result.has(combination) }
  }

  relevant = relevant_precedents(state, transcript)
  var matches = Map<Combination, Match>()
  for done, (id, precedent) in relevant {
    invariant every combination, each in matches {
      each.combination == combination
        and each.precedent is some(cited)
        and is_applicable(state, cited, combination, transcript)
        and (state.precedents.row(cited)?.verdict, each.status) is (some(:equivalent), :approved)
          | (some(:not_equivalent), :refused)
    }

    invariant every _, each in matches { is_routed(state, each) }
    invariant every (other, seen) in relevant[..done] {
      if seen.applies_to(transcript) {
        matches.get(seen.combination)?.precedent is some(cited) and other <= cited
      }
    }

    Precedent { combination, verdict, .. } = precedent
    if precedent.applies_to(transcript) {
      // A newer precedent has a greater id, and replaces an older one.
      if matches.get(combination)?.precedent is some(cited) and cited > id { continue }
      status: Status = if verdict is :equivalent { :approved } else { :refused }
      matches[combination] = Match { ..new_match(state, combination, status), precedent: id }
    } else if verdict is :equivalent {
      near_misses.add(combination)
    }
  }

  matches
}

// A ruling on this student outranks a precedent, but a precedent answers an open question.
fn apply_reviews(state: State, case: Case, edit matches: Map<Combination, Match>) {
  claim every combination: Combination {
    if case.reviews.get(combination) is some(status)
        and not (status.is_open and (old matches).has(combination)) {
      matches.get(combination) is some(own)
        and own.combination == combination
        and own.status == status
        and own.precedent is none
        and is_routed(state, own)
    } else {
      matches.get(combination) == (old matches).get(combination)
    }
  }

  for combination, status in case.reviews {
    if status.is_open and matches.has(combination) { continue }
    matches[combination] = new_match(state, combination, status)
  }
}

fn accepted(state: State, matches: [Match]) -> List<Accepted> {
  claim every each in result { state.catalog.row(each.combination.target) == each.course }
  claim every each in result {
    any ruled in matches {
      ruled.status.is_accepted
        and ruled.combination == each.combination
        and ruled.precedent == each.precedent
    }
  }

  matches.filter(each => each.status.is_accepted).map(each => Accepted {
    combination: each.combination,
    course: state.course(each.combination.target),
    precedent: each.precedent,
  })
}

// The precedents in force about courses that the student passed, whatever their years and grades.
fn relevant_precedents(state: State, transcript: Transcript) -> List<(Text, Precedent)> {
  claim every (id, precedent) in result { state.precedents.row(id) == precedent }
  claim every id: Text {
    if state.precedents.row(id) is some(precedent)
        and not precedent.is_retired
        and precedent.combination.is_passed_in(transcript) {
      result.has((id, precedent))
    }
  }

  var relevant = List<(Text, Precedent)>()
  for done, course in transcript {
    invariant every id: Text {
      if state.precedents.row(id) is some(precedent)
          and precedent.combination.is_passed_in(transcript)
          and transcript[..done].any(
            seen => precedent.is_filed_under(seen.institution, seen.code)
          ) {
        relevant.has((id, precedent))
      }
    }

    filed = state.precedents_under(course.institution, course.code)
    relevant.append(filed.filter(((_, each)) => each.combination.locate(transcript) is not none))
  }

  relevant
}
