// Why choosing from shortlists settles every candidate, even one that was cut from its list.
part of shortlists

// Whether a candidate is no more useful than those chosen so far, and the limits have room for it.
spec fn may_follow(candidate: Candidate, chosen: [Candidate]) -> Bool {
  (every each in chosen { each.lead.score >= candidate.lead.score })
    and chosen.count(each => each.lead.position == candidate.lead.position) < 4
    and every course: CourseId {
      if candidate.group.uses(course) { times_used(chosen, course) < 3 }
    }
}

proof fn choosing_one_more(chosen: [Candidate], best: Candidate) {
  require keeps_limits(chosen), may_follow(best, chosen)

  spec more = chosen + [best]
  claim keeps_limits(more)
  claim is_settled(best, more)
  claim every each: Candidate {
    if is_settled(each, chosen) { is_settled(each, more) }
  }

  claim every each: Candidate {
    if may_follow(each, chosen) and each.lead.score <= best.lead.score {
      if is_crowded_out(each, more, best) { is_settled(each, more) } else { may_follow(each, more) }
    }
  }

  prove every each: Candidate {
    if is_settled(each, chosen) { is_settled(each, more) }
  } by {
    stays_settled(each, chosen, best)
  }

  prove every each: Candidate {
    if may_follow(each, chosen) and each.lead.score <= best.lead.score {
      scoring(more, each.lead.score) == more
    }
  }
}

proof fn stays_settled(candidate: Candidate, chosen: [Candidate], best: Candidate) {
  claim if is_settled(candidate, chosen) { is_settled(candidate, chosen + [best]) }
}

// A candidate that was cut is behind a full list, all of which is settled. Too few new courses can
// be full to account for that, so one of the group's own courses is.
proof fn shortlist_is_long_enough(
  candidate: Candidate,
  list: Ranking,
  length: Int,
  old_courses: [CourseId],
  chosen: [Candidate],
) {
  require list.covers(candidate.lead, length), length >= old_courses.size * 3 / 4 + 3
  require every lead in list.leads {
    is_settled(Candidate { group: candidate.group, lead }, chosen)
  }

  require every each in chosen { old_courses.has(each.group.course_id(each.group.courses[0])) }
  require keeps_limits(chosen)
  claim is_settled(candidate, chosen)

  (group, score) = (candidate.group, candidate.lead.score)
  ahead = scoring(chosen, score)
  better = list.leads.filter(each => each.score >= score)
  has_room = every code in group.courses { times_used(ahead, group.course_id(code)) < 3 }
  if has_room and not list.leads.has(candidate.lead) {
    prove every lead in better { is_blocked(group, lead.position, ahead) } by {
      blocked_by_more(group, lead, score, chosen)
    }

    suggestions_are_few(ahead, old_courses)
    prove every each in ahead { is_from(each, old_courses) }
    prove ahead.size <= 3 * old_courses.size
    blocking_takes_many(group, better, ahead)
    prove ahead.count(each => each.group == group and is_for(each, better))
      <= times_used(ahead, group.course_id(group.courses[0]))

    // The group has at most two suggestions of its own. So its list can't have been full.
    prove 4 * better.size <= 3 * old_courses.size + 3 * 2
  }
}

proof fn blocked_by_more(group: Group, lead: Lead, score: Int, chosen: [Candidate]) {
  require score <= lead.score, is_blocked(group, lead.position, scoring(chosen, lead.score))
  claim is_blocked(group, lead.position, scoring(chosen, score))

  prove every code in group.courses {
    course = group.course_id(code)
    times_used(scoring(chosen, lead.score), course) <= times_used(scoring(chosen, score), course)
  }
}

spec fn is_from(candidate: Candidate, old_courses: [CourseId]) -> Bool {
  any course in old_courses { candidate.group.uses(course) }
}

proof fn suggestions_are_few(ahead: [Candidate], old_courses: [CourseId]) {
  require every course in old_courses { times_used(ahead, course) <= 3 }
  claim ahead.count(each => is_from(each, old_courses)) <= 3 * old_courses.size

  if old_courses.size > 0 {
    rest = old_courses[1..]
    suggestions_are_few(ahead, rest)

    prove ahead.count(each => is_from(each, old_courses))
      <= ahead.count(each => is_from(each, rest))
        + ahead.count(each => each.group.uses(old_courses[0]))
  }
}

spec fn is_for(candidate: Candidate, leads: [Lead]) -> Bool {
  any lead in leads { lead.position == candidate.lead.position }
}

// Each lead is blocked by four suggestions for its new course, or by the group's own one.
proof fn blocking_takes_many(group: Group, leads: [Lead], ahead: [Candidate]) {
  require leads.all_distinct(lead => lead.position)
  require every code in group.courses { times_used(ahead, group.course_id(code)) < 3 }
  require every lead in leads { is_blocked(group, lead.position, ahead) }
  claim 4 * leads.size
    <= ahead.count(each => is_for(each, leads))
      + 3 * ahead.count(each => each.group == group and is_for(each, leads))

  if leads.size > 0 {
    (position, rest) = (leads[0].position, leads[1..])
    blocking_takes_many(group, rest, ahead)
    prove ahead.count(each => is_for(each, leads))
      == ahead.count(each => is_for(each, rest))
        + ahead.count(each => each.lead.position == position)
    prove ahead.count(each => each.group == group and is_for(each, leads))
      == ahead.count(each => each.group == group and is_for(each, rest))
        + ahead.count(each => each.group == group and each.lead.position == position)
  }
}
