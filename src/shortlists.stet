// Chooses which candidates to suggest: the most useful first, passing over one only if those ahead
// of it have filled a limit.
//
// The largest transcript has 5,050 single courses and pairs, and each may be a candidate for
// thousands of new courses. So each keeps only a shortlist, of those that it could ever be chosen
// for.
part shortlist_lemmas

import ./combinations { Combination, CourseCodes }
import ./rankings { Lead, Ranking }
import ./terms { Code }

// How many suggestions one course can be part of at a time.
const most_per_old_course = 3
const most_per_new_course = 4

// The old courses of a combination.
pub data Group { institution: Code, courses: CourseCodes }
Group is Ordered

pub fn Group.of(combination: Combination) -> Group {
  Group { institution: combination.institution, courses: combination.courses }
}

pub data Candidate { group: Group, lead: Lead }

// An old course's institution and code.
pub data Source { institution: Code, code: Code }

fn Group.uses(self, source: Source) -> Bool {
  @institution == source.institution and @courses.has(source.code)
}

fn Group.source(self, code: Code) -> Source { Source { institution: @institution, code } }

pub type Shortlists {
  targets: [Text],
  sources: List<Source>,
  length: Size,
  known: Map<Group, Set<Text>>,
  lists: Map<Group, Ranking> = Map(),
}
  // While a group's courses have room, it passes over a new course only if that one is full. Each
  // suggestion has an old course, so there are only enough suggestions to fill so many.
  claim @length >= @sources.size * 3 / 4 + 3

// `targets` are the new courses' codes, in order, and `sources` are the old courses that the groups
// will be made of. What's `known` is never chosen.
pub fn Shortlists.new(
  targets: [Text],
  take sources: List<Source>,
  known: [Combination],
) -> Shortlists {
  most_full = sources.size * most_per_old_course / most_per_new_course
  var by_group = Map<Group, Set<Text>>()
  for each in known {
    by_group.get_or_insert(Group.of(each), Set()).add(each.target)
  }

  Shortlists { targets, sources, length: most_full + most_per_old_course, known: by_group }
}

// Whether a candidate is on its group's shortlist, or is behind a full one.
pub spec fn Shortlists.covers(self, candidate: Candidate) -> Bool {
  @lists.get(candidate.group) is some(list) and list.covers(candidate.lead, @length)
}

// `leads` are in the order of their targets. A candidate may be added again, with the same score.
pub fn Shortlists.add(edit self, group: Group, leads: [Lead]) {
  claim every lead in leads {
    if @targets.get(lead.target) is some(target) and @known.get(group)?.has(target) != true {
      @covers(Candidate { group, lead })
    }
  }

  claim every candidate: Candidate {
    if (old self).covers(candidate) { @covers(candidate) }
  }

  nothing = Set<Text>()
  best = Ranking.best_of(leads, @length, @targets, @known.get(group) else nothing)
  if best.leads.is_empty() { return }
  merged = if @lists.get(group) is some(earlier) { earlier.merged_with(best) } else { best }
  @lists[group] = merged
}

// Whether a candidate is suggested, or else suggestions that are at least as useful fill a limit.
pub spec fn is_settled(candidate: Candidate, chosen: [Candidate]) -> Bool {
  is_blocked(candidate.group, candidate.lead.target, scoring(chosen, candidate.lead.score))
}

spec fn scoring(chosen: [Candidate], least: Int) -> [Candidate] {
  chosen.filter(each => each.lead.score >= least)
}

spec fn is_blocked(group: Group, target: Int, ahead: [Candidate]) -> Bool {
  ahead.count(each => each.group == group and each.lead.target == target) >= 1
    or ahead.count(each => each.lead.target == target) >= 4
    or any code in group.courses { times_used(ahead, group.source(code)) >= 3 }
}

spec fn times_used(chosen: [Candidate], source: Source) -> Int {
  chosen.count(each => each.group.uses(source))
}

pub spec fn keeps_limits(chosen: [Candidate]) -> Bool {
  (every source: Source { times_used(chosen, source) <= 3 })
    and every target: Size { chosen.count(each => each.lead.target == target) <= 4 }
}

data Waiting { group: Group, list: Ranking }

spec fn is_waiting(candidate: Candidate, waiting: [Waiting]) -> Bool {
  any each in waiting {
    each.group == candidate.group and each.list.leads.has(candidate.lead)
  }
}

// Returns the suggestions, most useful first. Ties go by group, and then by new course.
pub fn Shortlists.choose(take self) -> List<Candidate> {
  claim keeps_limits(result)
  claim every candidate: Candidate {
    if (old self).covers(candidate) { is_settled(candidate, result) }
  }

  spec whole = self
  var waiting = List<Waiting>()
  for group, list in take @lists { waiting.push(Waiting { group, list }) }
  waiting.sort_with((a, b) => a.group < b.group)
  spec listed = waiting
  prove every each in listed { whole.lists.get(each.group) == each.list }

  chosen = choose_from(waiting)
  if not chosen.all(each => @sources.has(each.group.source(each.group.courses[0]))) {
    panic("the lists' length allows for every old course")
  }

  prove every candidate: Candidate {
    if whole.covers(candidate) { is_settled(candidate, chosen) }
  } by {
    if whole.lists.get(candidate.group) is some(list) {
      shortlist_is_long_enough(candidate, list, whole.length, whole.sources, chosen)
    }
  }

  chosen
}

// `waiting` keeps only the candidates that the limits still allow.
fn choose_from(take waiting: List<Waiting>) -> List<Candidate> {
  claim keeps_limits(result)
  claim every each in result { is_waiting(each, old waiting) }
  claim every each: Candidate {
    if is_waiting(each, old waiting) { is_settled(each, result) }
  }

  var chosen = List<Candidate>()
  loop {
    invariant every each: Candidate {
      if is_waiting(each, waiting) { is_waiting(each, old waiting) and may_follow(each, chosen) }
    }

    invariant every each: Candidate {
      if is_waiting(each, old waiting) { is_waiting(each, waiting) or is_settled(each, chosen) }
    }

    best = take_best(edit waiting) else return chosen
    proof choosing_one_more(chosen, best)
    chosen.push(best)
    drop_crowded_out(edit waiting, chosen, best)
  }
}

fn take_best(edit waiting: List<Waiting>) -> Candidate? {
  claim if result is some(best) { is_waiting(best, old waiting) }
  claim every each: Candidate {
    if is_waiting(each, waiting) { is_waiting(each, old waiting) }
  }

  claim every each: Candidate {
    if is_waiting(each, old waiting) {
      result is some(best)
        and each.lead.score <= best.lead.score
        and (each == best or is_waiting(each, waiting))
    }
  }

  waiting.retain(each => not each.list.leads.is_empty())
  at = try waiting.find_max_by(each => each.list.leads[0].score)
  lead = waiting[at].list.take_first()
  Candidate { group: waiting[at].group, lead }
}

// Whether `latest` has filled a limit that it shares with a candidate.
spec fn is_crowded_out(candidate: Candidate, chosen: [Candidate], latest: Candidate) -> Bool {
  target = latest.lead.target
  (candidate.lead.target == target and chosen.count(each => each.lead.target == target) >= 4)
    or any code in latest.group.courses {
      candidate.group.uses(latest.group.source(code))
        and times_used(chosen, latest.group.source(code)) >= 3
    }
}

fn drop_crowded_out(edit waiting: List<Waiting>, chosen: [Candidate], latest: Candidate) {
  claim every each: Candidate {
    is_waiting(each, waiting)
      == (is_waiting(each, old waiting) and not is_crowded_out(each, chosen, latest))
  }

  target = latest.lead.target
  if chosen.count(each => each.lead.target == target) >= most_per_new_course {
    drop_target(edit waiting, target)
  }

  for code in latest.group.courses {
    source = latest.group.source(code)
    if chosen.count(each => each.group.uses(source)) >= most_per_old_course {
      drop_source(edit waiting, source)
    }
  }
}

fn drop_target(edit waiting: List<Waiting>, target: Size) {
  claim every each: Candidate {
    is_waiting(each, waiting) == (is_waiting(each, old waiting) and each.lead.target != target)
  }

  for edit each in waiting { each.list.remove_target(target) }
}

fn drop_source(edit waiting: List<Waiting>, source: Source) {
  claim every each: Candidate {
    is_waiting(each, waiting) == (is_waiting(each, old waiting) and not each.group.uses(source))
  }

  waiting.retain(each => not each.group.uses(source))
}
