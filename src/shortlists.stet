// Chooses which candidates to suggest: the most useful first, passing over one only if those ahead
// of it have filled a limit.
//
// The largest transcript has 5,050 single courses and pairs, and each may be a candidate for
// thousands of new courses. So each keeps only a shortlist, of those that it could ever be chosen
// for.
part shortlist_lemmas

import ./combinations { Combination, CourseCodes }
import ./rankings { Lead, Ranking }
import ./terms { Code }
import ./transcript { CourseId }

// How many suggestions one course can be part of at a time.
const most_per_old_course = 3
const most_per_new_course = 4

// The old courses of a combination.
pub data Group { institution: Code, courses: CourseCodes }
Group is Ordered

pub fn Group.of(combination: Combination) -> Group {
  Group { institution: combination.institution, courses: combination.courses }
}

pub data Candidate { group: Group, lead: Lead }

fn Group.uses(self, course: CourseId) -> Bool {
  @institution == course.institution and @courses.has(course.code)
}

fn Group.course_id(self, code: Code) -> CourseId { CourseId { institution: @institution, code } }

pub type Shortlists {
  targets: [Text],
  old_courses: List<CourseId>,
  length: Size,
  known: Map<Group, Set<Text>>,
  lists: Map<Group, Ranking> = Map(),
}
  // While a group's courses have room, it passes over a new course only if that one is full. Each
  // suggestion has an old course, so there are only enough suggestions to fill so many.
  claim @length >= @old_courses.size * 3 / 4 + 3

// `targets` are the new courses' codes, in order, and `old_courses` are those that the groups
// will be made of. What's `known` is never chosen.
pub fn Shortlists.new(
  targets: [Text],
  take old_courses: List<CourseId>,
  known: [Combination],
) -> Shortlists {
  most_full = old_courses.size * most_per_old_course / most_per_new_course
  var by_group = Map<Group, Set<Text>>()
  for each in known {
    by_group.get_or_insert(Group.of(each), Set()).add(each.target)
  }

  Shortlists { targets, old_courses, length: most_full + most_per_old_course, known: by_group }
}

// Whether a candidate is on its group's shortlist, or is behind a full one.
pub spec fn Shortlists.covers(self, candidate: Candidate) -> Bool {
  @lists.get(candidate.group) is some(list) and list.covers(candidate.lead, @length)
}

// `leads` are in the order of their positions. A candidate may be added again, with the same score.
pub fn Shortlists.add(edit self, group: Group, leads: [Lead]) {
  claim every lead in leads {
    if @targets.get(lead.position) is some(target) and @known.get(group)?.has(target) != true {
      @covers(Candidate { group, lead })
    }
  }

  claim every candidate: Candidate {
    if (old self).covers(candidate) { @covers(candidate) }
  }

  nothing = Set<Text>()
  best = Ranking.best_of(leads, @length, @targets, @known.get(group) else nothing)
  if best.leads.is_empty() { return }
  merged = if @lists.get(group) is some(earlier) { earlier.merged_with(best) } else { best }
  @lists[group] = merged
}

// Whether a candidate is suggested, or else suggestions that are at least as useful fill a limit.
pub spec fn is_settled(candidate: Candidate, chosen: [Candidate]) -> Bool {
  is_blocked(candidate.group, candidate.lead.position, scoring(chosen, candidate.lead.score))
}

spec fn scoring(chosen: [Candidate], least: Int) -> [Candidate] {
  chosen.filter(each => each.lead.score >= least)
}

spec fn is_blocked(group: Group, position: Int, ahead: [Candidate]) -> Bool {
  ahead.count(each => each.group == group and each.lead.position == position) >= 1
    or ahead.count(each => each.lead.position == position) >= 4
    or any code in group.courses { times_used(ahead, group.course_id(code)) >= 3 }
}

spec fn times_used(chosen: [Candidate], course: CourseId) -> Int {
  chosen.count(each => each.group.uses(course))
}

pub spec fn keeps_limits(chosen: [Candidate]) -> Bool {
  (every course: CourseId { times_used(chosen, course) <= 3 })
    and every position: Size { chosen.count(each => each.lead.position == position) <= 4 }
}

// What's left of one group's ranking, while the suggestions are being chosen.
data Shortlist { group: Group, list: Ranking }

spec fn is_listed(candidate: Candidate, remaining: [Shortlist]) -> Bool {
  any each in remaining {
    each.group == candidate.group and each.list.leads.has(candidate.lead)
  }
}

// Returns the suggestions, most useful first. Ties go by group, and then by new course.
pub fn Shortlists.choose(take self) -> List<Candidate> {
  claim keeps_limits(result)
  claim every candidate: Candidate {
    if (old self).covers(candidate) { is_settled(candidate, result) }
  }

  spec whole = self
  var remaining = List<Shortlist>()
  for group, list in take @lists { remaining.push(Shortlist { group, list }) }
  remaining.sort_with((a, b) => a.group < b.group)
  spec listed = remaining
  prove every each in listed { whole.lists.get(each.group) == each.list }

  chosen = choose_from(remaining)
  if not chosen.all(each => @old_courses.has(each.group.course_id(each.group.courses[0]))) {
    panic("the lists' length allows for every old course")
  }

  prove every candidate: Candidate {
    if whole.covers(candidate) { is_settled(candidate, chosen) }
  } by {
    if whole.lists.get(candidate.group) is some(list) {
      shortlist_is_long_enough(candidate, list, whole.length, whole.old_courses, chosen)
    }
  }

  chosen
}

// `remaining` keeps only the candidates that the limits still allow.
fn choose_from(take remaining: List<Shortlist>) -> List<Candidate> {
  claim keeps_limits(result)
  claim every each in result { is_listed(each, old remaining) }
  claim every each: Candidate {
    if is_listed(each, old remaining) { is_settled(each, result) }
  }

  var chosen = List<Candidate>()
  loop {
    invariant every each: Candidate {
      if is_listed(each, remaining) { is_listed(each, old remaining) and may_follow(each, chosen) }
    }

    invariant every each: Candidate {
      if is_listed(each, old remaining) { is_listed(each, remaining) or is_settled(each, chosen) }
    }

    best = take_best(edit remaining) else return chosen
    proof choosing_one_more(chosen, best)
    chosen.push(best)
    drop_crowded_out(edit remaining, chosen, best)
  }
}

fn take_best(edit remaining: List<Shortlist>) -> Candidate? {
  claim if result is some(best) { is_listed(best, old remaining) }
  claim every each: Candidate {
    if is_listed(each, remaining) { is_listed(each, old remaining) }
  }

  claim every each: Candidate {
    if is_listed(each, old remaining) {
      result is some(best)
        and each.lead.score <= best.lead.score
        and (each == best or is_listed(each, remaining))
    }
  }

  remaining.retain(each => not each.list.leads.is_empty())
  at = try remaining.find_max_by(each => each.list.leads[0].score)
  lead = remaining[at].list.take_first()
  Candidate { group: remaining[at].group, lead }
}

// Whether `latest` has filled a limit that it shares with a candidate.
spec fn is_crowded_out(candidate: Candidate, chosen: [Candidate], latest: Candidate) -> Bool {
  position = latest.lead.position
  (candidate.lead.position == position
      and chosen.count(each => each.lead.position == position) >= 4)
    or any code in latest.group.courses {
      candidate.group.uses(latest.group.course_id(code))
        and times_used(chosen, latest.group.course_id(code)) >= 3
    }
}

fn drop_crowded_out(edit remaining: List<Shortlist>, chosen: [Candidate], latest: Candidate) {
  claim every each: Candidate {
    is_listed(each, remaining)
      == (is_listed(each, old remaining) and not is_crowded_out(each, chosen, latest))
  }

  position = latest.lead.position
  if chosen.count(each => each.lead.position == position) >= most_per_new_course {
    drop_new_course(edit remaining, position)
  }

  for code in latest.group.courses {
    course = latest.group.course_id(code)
    if chosen.count(each => each.group.uses(course)) >= most_per_old_course {
      drop_old_course(edit remaining, course)
    }
  }
}

fn drop_new_course(edit remaining: List<Shortlist>, position: Size) {
  claim every each: Candidate {
    is_listed(each, remaining)
      == (is_listed(each, old remaining) and each.lead.position != position)
  }

  for edit each in remaining { each.list.remove_position(position) }
}

fn drop_old_course(edit remaining: List<Shortlist>, course: CourseId) {
  claim every each: Candidate {
    is_listed(each, remaining) == (is_listed(each, old remaining) and not each.group.uses(course))
  }

  remaining.retain(each => not each.group.uses(course))
}
