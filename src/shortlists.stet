// Chooses which candidates to suggest: the most useful first, passing over one only if those ahead
// of it have filled a limit.
//
// The largest transcript has 5,050 single courses and pairs, and each may be a candidate for
// thousands of new courses. So each keeps only a shortlist, of those that it could ever be chosen
// for.
import sorted
import ./combinations { Combination, CourseCodes }
import ./terms { Code }

// How many suggestions one course can be part of at a time.
const most_per_old_course = 3
const most_per_new_course = 4

// The old courses of a combination.
pub data Group { institution: Code, courses: CourseCodes }
Group is Ordered

pub fn Group.of(combination: Combination) -> Group {
  Group { institution: combination.institution, courses: combination.courses }
}

// A group's candidate for the new course at the position `target`. A higher score is more useful.
pub data Lead { score: Int, target: Size }

fn Lead.is_ahead_of(self, other: Lead) -> Bool { (@score, other.target) > (other.score, @target) }

pub type Shortlists {
  targets: [Text],
  length: Size,
  known: Map<Group, Set<Text>>,
  lists: Map<Group, List<Lead>> = Map(),  // each with its best lead last
}

// `targets` are the new courses' codes, in order. What's `known` is never chosen.
pub fn Shortlists.new(targets: [Text], old_course_count: Size, known: [Combination]) -> Shortlists {
  // While a group's courses have room, it passes over a new course only if that one is full. Each
  // suggestion has an old course, so there are only enough suggestions to fill this many.
  most_full = old_course_count * most_per_old_course / most_per_new_course
  var by_group = Map<Group, Set<Text>>()
  for each in known {
    by_group.get_or_insert(Group.of(each), Set()).add(each.target)
  }

  Shortlists { targets, length: most_full + most_per_old_course, known: by_group }
}

// A candidate may be added more than once, with the same score.
pub fn Shortlists.add(edit self, group: Group, leads: [Lead]) {
  nothing = Set<Text>()
  known = @known.get(group) else nothing
  var best = sorted.smallest(leads, @length + known.size, (a, b) => a.is_ahead_of(b))
  best.retain(lead => not known.has(@targets[lead.target]))
  if best.is_empty() { return }

  edit list = @lists.get_or_insert(group, [])
  list.extend(best)
  list.sort_with((a, b) => b.is_ahead_of(a))
  list.dedup()
}

data Waiting { group: Group, leads: List<Lead> }

// Returns the suggestions, most useful first. Ties go by group, and then by new course.
pub fn Shortlists.choose(take self) -> List<Combination> {
  // This has only the candidates that the limits still allow.
  var waiting = List<Waiting>()
  for group, leads in take @lists { waiting.push(Waiting { group, leads }) }
  waiting.sort_with((a, b) => a.group < b.group)

  var chosen = List<Combination>()
  while waiting.find_max_by(each => each.leads[each.leads.size - 1].score) is some(best) {
    Group { institution, courses } = copy waiting[best].group
    target = (waiting[best].leads.pop() else panic("empty lists are removed")).target
    chosen.push(Combination { institution, courses, target: @targets[target] })

    if chosen.count(each => each.target == @targets[target]) == most_per_new_course {
      for edit each in waiting { each.leads.retain(lead => lead.target != target) }
    }

    for code in courses {
      uses = chosen.count(each => each.institution == institution and each.courses.has(code))
      if uses < most_per_old_course { continue }
      waiting.retain(
        each => each.group.institution != institution or not each.group.courses.has(code)
      )
    }

    waiting.retain(each => not each.leads.is_empty())
  }

  chosen
}
