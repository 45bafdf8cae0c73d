// Compares topic lists, to find old courses that may be worth asking a department about.
import unicode
import ./catalog { Course }
import ./combinations { Combination }
import ./terms { Credits, Topics }
import ./transcript { OldCourse }

// How much of a new course's topics has to be covered, in percent.
const least_coverage = 50

// Topics are the same if they differ only in case, or in spaces at their ends.
pub fn keys(topics: Topics) -> Set<Text> {
  claim every topic in topics { result.has(unicode.name_key(topic)) }
  claim every key in result {
    any topic in topics { unicode.name_key(topic) == key }
  }

  Set.of(topics.map(topic => unicode.name_key(topic)))
}

pub spec fn are_among(topics: Topics, others: Topics) -> Bool {
  every topic in topics {
    any other in others { unicode.name_key(other) == unicode.name_key(topic) }
  }
}

// Their order and repeats don't count.
pub fn are_the_same(first: Topics, second: Topics) -> Bool {
  claim result == (are_among(first, second) and are_among(second, first))

  if first == second { return true }
  (ones, others) = (keys(first), keys(second))
  ones.has_all(others) and others.has_all(ones)
}

// Some old courses, and for each topic, the positions of those that taught it.
pub type Pool { pub readonly courses: List<OldCourse>, teachers: Map<Text, List<Size>> }

pub fn Pool.new(take courses: List<OldCourse>) -> Pool {
  var teachers = Map<Text, List<Size>>()
  for at, course in courses {
    for topic in keys(course.topics) { teachers.get_or_insert(topic, []).push(at) }
  }

  Pool { courses, teachers }
}

pub fn Pool.topics(self) -> List<Text> { @teachers.keys() }

// Some courses of a pool that may be proposed together, by their positions.
pub type Selection = single(Size) | pair(Size, Size)

pub fn Selection.positions(self) -> List<Size> {
  match self {
    :single(only) => [only]
    :pair(first, second) => [first, second]
  }
}

// Each course, and each pair of them from one institution.
pub fn Pool.selections(self) -> List<Selection> {
  var selections = List<Selection>()
  for at, course in @courses {
    for other, earlier in @courses[..at] {
      if earlier.institution == course.institution { selections.push(:pair(other, at)) }
    }

    selections.push(:single(at))
  }

  selections
}

// For each course, a bit for each of `wanted` that it taught. There are at most 50 of those.
fn Pool.masks(self, wanted: Set<Text>) -> List<u64> {
  var masks = List.filled(@courses.size, u64(0)), bit: u64 = 1
  for topic in wanted {
    if @teachers.get(topic) is some(teachers) {
      for at in teachers { masks[at] |= bit }
    }

    bit <<= 1
  }

  masks
}

inline fn percent(mask: u64, topic_count: Size) -> Int {
  if topic_count == 0 { 0 } else { 100 * mask.count_ones() / topic_count }
}

// The percentage of `topics` that a combination's courses taught between them, rounded down.
pub fn Pool.coverage(self, combination: Combination, topics: Topics) -> Int {
  wanted = keys(topics)
  var covered: u64 = 0
  for at, mask in @masks(wanted) {
    if combination.includes(@courses[at]) { covered |= mask }
  }

  percent(covered, wanted.size)
}

// Which topics of each of some new courses each course of a pool taught.
pub type Comparison {
  new_courses: List<NewCourse>,
  old_credits: List<Credits>,
  masks: List<List<u64>>,  // by old course, and then by new course
}

data NewCourse { credits: Credits, topic_count: Size }

pub fn Pool.compare(self, courses: [Course]) -> Comparison {
  var new_courses = List<NewCourse>(), masks = List.filled(@courses.size, List<u64>())
  for course in courses {
    wanted = keys(course.topics)
    new_courses.push(NewCourse { credits: course.credits, topic_count: wanted.size })
    for at, mask in @masks(wanted) { masks[at].push(mask) }
  }

  Comparison { new_courses, old_credits: @courses.map(course => course.credits), masks }
}

// Calls `propose` for each new course `among` those positions that the selected old ones cover well
// enough, with its position, the credits that they'd earn and their coverage.
pub fn Comparison.each_proposal(
  self,
  selection: Selection,
  among: [Size],
  propose: fn(Size, Credits, Int),
) {
  match selection {
    :single(only) => {
      (masks, credits) = (@masks[only], @old_credits[only])
      for at in among {
        new = @new_courses[at]
        coverage = percent(masks[at], new.topic_count)
        if coverage >= least_coverage { propose(at, min(credits, new.credits), coverage) }
      }
    }
    :pair(first, second) => {
      (ones, others) = (@masks[first], @masks[second])
      together = @old_credits[first] + @old_credits[second]
      for at in among {
        (new, one, other) = (@new_courses[at], ones[at], others[at])
        if not complement(one, other, together <= new.credits) { continue }
        coverage = percent(one | other, new.topic_count)
        if coverage >= least_coverage { propose(at, min(together, new.credits), coverage) }
      }
    }
  }
}

// Whether each of two courses adds something to the other: a topic, or else credits, if the new
// course `has_room` for those of both. That's how a lab goes with its lecture.
inline fn complement(first: u64, second: u64, has_room: Bool) -> Bool {
  if has_room { first != 0 and second != 0 } else { first & ~second != 0 and second & ~first != 0 }
}
