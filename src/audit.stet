// The check that a statement has to pass before it's saved (state.stet). It tests the credit
// against the stored rows, and doesn't assess the case again, which would repeat any slip in that.
import ./assessment
import ./cases { Case }
import ./credit { Credit, Line }
import ./elective_credit { Policy }
import ./reviews { Reviews }
import ./state { State }
import ./terms { are_distinct }
import ./transcript { Transcript }

// What has to be true of any credit that's shown or posted.
pub spec fn passes_spec(state: State, case: Case, credit: Credit) -> Bool {
  program = state.programs.row(case.program) else return false
  policy = Policy { electives: program.electives, withholdings: case.withholdings }
  has_sound_awards_spec(state, case.transcript, case.reviews, credit)
    and credit.is_accounted_for_spec(case.transcript, policy)
}

pub fn passes(state: State, case: Case, credit: Credit) -> Bool {
  claim result == passes_spec(state, case, credit)

  program = state.programs.get(case.program) else return false
  policy = Policy { electives: program.electives, withholdings: case.withholdings }
  has_sound_awards(state, case.transcript, case.reviews, credit)
    and is_accounted_for(case.transcript, policy, credit)
}

fn is_accounted_for(transcript: Transcript, policy: Policy, credit: Credit) -> Bool {
  claim result == credit.is_accounted_for_spec(transcript, policy)

  lines = credit.courses else return false
  if lines.size != transcript.size { return false }
  for place, course in transcript {
    own = lines[place]
    if not own.accounts_for(course) or not own.keeps_to(policy, course, credit.awarded) {
      return false
    }

    if own.in_award != 0 and not credit.awards.any(line => line.combination.includes(course)) {
      return false
    }
  }

  lines.sum(line => line.in_award) == credit.awards.sum(line => line.credits)
    and credit.elective == lines.sum(line => line.elective)
}

spec fn has_sound_awards_spec(
  state: State,
  transcript: Transcript,
  reviews: Reviews,
  credit: Credit,
) -> Bool {
  opaque
  no_course_is_spent_twice = every course in transcript {
    credit.awards.count(line => line.combination.includes(course)) <= 1
  }

  each_award_is_accepted = every line in credit.awards {
    assessment.is_accepted_spec(state, transcript, reviews, line.combination, line.precedent)
  }

  each_award_was_earned = every line in credit.awards {
    line.combination.is_passed_in(transcript)
      and state.catalog.row(line.combination.target) is some(course)
      and line.credits == min(course.credits, line.combination.earned_in(transcript))
  }

  no_course_is_spent_twice
    and each_award_is_accepted
    and each_award_was_earned
    and credit.awards.all_distinct(line => line.combination.target)
    and credit.earned == transcript.sum(course => course.earned())
    and credit.elective == credit.awarded - credit.awards.sum(line => line.credits)
    and credit.awarded <= credit.earned
    and every each in credit.requirements { each.is_within(credit.awards) }
}

fn has_sound_awards(
  state: State,
  transcript: Transcript,
  reviews: Reviews,
  credit: Credit,
) -> Bool {
  claim result == has_sound_awards_spec(state, transcript, reviews, credit)

  uses_courses_once(transcript, credit.awards)
    and adds_up(transcript, credit)
    and credit.awards.all(line => has_right_amount(state, transcript, line))
    and credit.awards.all(line => is_accepted(state, transcript, reviews, line))
}

fn uses_courses_once(transcript: Transcript, awards: [Line]) -> Bool {
  transcript.all(course => awards.count(line => line.combination.includes(course)) <= 1)
    and are_distinct(awards.map(line => line.combination.target))
}

fn adds_up(transcript: Transcript, credit: Credit) -> Bool {
  credit.earned == transcript.sum(course => course.earned())
    and credit.elective == credit.awarded - credit.awards.sum(line => line.credits)
    and credit.awarded <= credit.earned
    and credit.requirements.all(each => {
      each.counted
        <= credit.awards.sum(line => if line.requirement == each.name { line.credits } else { 0 })
    })
}

fn has_right_amount(state: State, transcript: Transcript, line: Line) -> Bool {
  claim result
    == (line.combination.is_passed_in(transcript)
      and state.catalog.row(line.combination.target) is some(course)
      and line.credits == min(course.credits, line.combination.earned_in(transcript)))

  new = state.catalog.get(line.combination.target) else return false
  earned = transcript.sum(each => if line.combination.includes(each) { each.earned() } else { 0 })
  line.combination.locate(transcript) is not none and line.credits == min(new.credits, earned)
}

// Whether it rests on a ruling for this student, or on a precedent that nothing outranks.
fn is_accepted(state: State, transcript: Transcript, reviews: Reviews, line: Line) -> Bool {
  claim result
    == assessment.is_accepted_spec(state, transcript, reviews, line.combination, line.precedent)

  combination = line.combination
  review = reviews.get(combination)
  id = line.precedent else return review?.is_accepted == true
  cited = state.precedents.get(id) else return false
  rivals = state.precedents_under(combination.institution, combination.courses[0])
  is_replaced = rivals.any(((other, rival)) => {
    other > id and rival.combination == combination and rival.applies_to(transcript)
  })

  cited.combination == combination
    and cited.verdict is :equivalent
    and cited.applies_to(transcript)
    and review?.is_open != false
    and not is_replaced
}
