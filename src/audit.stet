// The check that a statement has to pass before it's saved (state_rules.stet). It tests the credit
// against the stored rows, and doesn't assess the case again, which would repeat any slip in that.
import ./assessment
import ./cases { Case }
import ./credit { Award, Credit }
import ./elective_credit { Policy }
import ./reviews { Reviews }
import ./state { State }
import ./terms { are_distinct }
import ./transcript { Transcript }

// What has to be true of any credit that's shown or posted.
pub spec fn passes_spec(state: State, case: Case, credit: Credit) -> Bool {
  program = state.programs.row(case.program) else return false
  policy = Policy { electives: program.electives, withholdings: case.withholdings }
  has_sound_awards_spec(state, case.transcript, case.reviews, credit)
    and credit.is_accounted_for_spec(case.transcript, policy)
}

pub fn passes(state: State, case: Case, credit: Credit) -> Bool {
  claim result == passes_spec(state, case, credit)

  program = state.programs.get(case.program) else return false
  policy = Policy { electives: program.electives, withholdings: case.withholdings }
  has_sound_awards(state, case.transcript, case.reviews, credit)
    and is_accounted_for(case.transcript, policy, credit)
}

fn is_accounted_for(transcript: Transcript, policy: Policy, credit: Credit) -> Bool {
  claim result == credit.is_accounted_for_spec(transcript, policy)

  lines = credit.courses else return false
  if lines.size != transcript.size { return false }
  for place, course in transcript {
    own = lines[place]
    if not own.accounts_for(course) or not own.keeps_to(policy, course, credit.awarded) {
      return false
    }

    if own.in_award != 0 and not credit.awards.any(award => award.combination.includes(course)) {
      return false
    }
  }

  lines.sum(line => line.in_award) == credit.awards.sum(award => award.credits)
    and credit.elective == lines.sum(line => line.elective)
}

spec fn has_sound_awards_spec(
  state: State,
  transcript: Transcript,
  reviews: Reviews,
  credit: Credit,
) -> Bool {
  opaque
  no_course_is_spent_twice = every course in transcript {
    credit.awards.count(award => award.combination.includes(course)) <= 1
  }

  each_award_is_accepted = every award in credit.awards {
    assessment.is_accepted_spec(state, transcript, reviews, award.combination, award.precedent)
  }

  each_award_was_earned = every award in credit.awards {
    award.combination.is_passed_in(transcript)
      and state.catalog.row(award.combination.target) is some(course)
      and award.credits == min(course.credits, award.combination.earned_in(transcript))
  }

  no_course_is_spent_twice
    and each_award_is_accepted
    and each_award_was_earned
    and credit.awards.all_distinct(award => award.combination.target)
    and credit.earned == transcript.sum(course => course.earned())
    and credit.elective == credit.awarded - credit.awards.sum(award => award.credits)
    and credit.awarded <= credit.earned
    and every each in credit.requirements { each.is_within(credit.awards) }
}

fn has_sound_awards(
  state: State,
  transcript: Transcript,
  reviews: Reviews,
  credit: Credit,
) -> Bool {
  claim result == has_sound_awards_spec(state, transcript, reviews, credit)

  uses_courses_once(transcript, credit.awards)
    and adds_up(transcript, credit)
    and credit.awards.all(award => has_right_amount(state, transcript, award))
    and credit.awards.all(award => is_accepted(state, transcript, reviews, award))
}

fn uses_courses_once(transcript: Transcript, awards: [Award]) -> Bool {
  transcript.all(course => awards.count(award => award.combination.includes(course)) <= 1)
    and are_distinct(awards.map(award => award.combination.target))
}

fn adds_up(transcript: Transcript, credit: Credit) -> Bool {
  credit.earned == transcript.sum(course => course.earned())
    and credit.elective == credit.awarded - credit.awards.sum(award => award.credits)
    and credit.awarded <= credit.earned
    and credit.requirements.all(each => {
      sent = credit.awards.sum(it => if it.requirement == each.name { it.credits } else { 0 })
      each.counted <= sent
    })
}

fn has_right_amount(state: State, transcript: Transcript, award: Award) -> Bool {
  claim result
    == (award.combination.is_passed_in(transcript)
      and state.catalog.row(award.combination.target) is some(course)
      and award.credits == min(course.credits, award.combination.earned_in(transcript)))

  new = state.catalog.get(award.combination.target) else return false
  earned = transcript.sum(each => if award.combination.includes(each) { each.earned() } else { 0 })
  award.combination.locate(transcript) is not none and award.credits == min(new.credits, earned)
}

// Whether it rests on a ruling for this student, or on a precedent that nothing outranks.
fn is_accepted(state: State, transcript: Transcript, reviews: Reviews, award: Award) -> Bool {
  claim result
    == assessment.is_accepted_spec(state, transcript, reviews, award.combination, award.precedent)

  combination = award.combination
  review = reviews.get(combination)
  id = award.precedent else return review?.is_accepted == true
  cited = state.precedents.get(id) else return false
  rivals = state.precedents_under(combination.institution, combination.courses[0])
  is_replaced = rivals.any(((other, rival)) => {
    other > id and rival.combination == combination and rival.applies_to(transcript)
  })

  cited.combination == combination
    and cited.verdict is :equivalent
    and cited.applies_to(transcript)
    and review?.is_open != false
    and not is_replaced
}
