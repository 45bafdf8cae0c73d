// Compares topic lists, to find old courses that may be worth asking a department about.
import unicode
import ./catalog { Course }
import ./combinations { Combination }
import ./terms { Code, Topics }
import ./transcript { OldCourse }

// How much of a new course's topics has to be covered, in percent.
const least_coverage = 50

// How many single courses are proposed for one new course at a time.
const most_singles = 3

// Topics are the same if they differ only in case, or in spaces at their ends.
pub fn keys(topics: Topics) -> Set<Text> { Set.of(topics.map(topic => unicode.name_key(topic))) }

// Some old courses, and for each topic, the positions of those that taught it.
pub type Pool { courses: List<OldCourse>, teachers: Map<Text, List<Size>> }

pub fn Pool.new(take courses: List<OldCourse>) -> Pool {
  var teachers = Map<Text, List<Size>>()
  for at, course in courses {
    for topic in keys(course.topics) { teachers.get_or_insert(topic, []).push(at) }
  }

  Pool { courses, teachers }
}

pub fn Pool.topics(self) -> List<Text> { @teachers.keys() }

// For each course, a bit for each of `wanted` that it taught. There are at most 50 of those.
fn Pool.masks(self, wanted: Set<Text>) -> List<u64> {
  var masks = List.filled(@courses.size, u64(0)), bit: u64 = 1
  for topic in wanted {
    if @teachers.get(topic) is some(teachers) {
      for at in teachers { masks[at] |= bit }
    }

    bit <<= 1
  }

  masks
}

fn percent(mask: u64, wanted: Set<Text>) -> Int {
  if wanted.is_empty() { 0 } else { 100 * mask.count_ones() / wanted.size }
}

// The percentage of `topics` that a combination's courses taught between them, rounded down.
pub fn Pool.coverage(self, combination: Combination, topics: Topics) -> Int {
  wanted = keys(topics)
  var covered: u64 = 0
  for at, mask in @masks(wanted) {
    if combination.includes(@courses[at]) { covered |= mask }
  }

  percent(covered, wanted)
}

pub data Proposal { combination: Combination, coverage: Int }

// Whether each of two courses adds something to the other: a topic, or else credits, if the new
// course `has_room` for those of both. That's how a lab goes with its lecture.
fn complement(first: u64, second: u64, has_room: Bool) -> Bool {
  if has_room { first != 0 and second != 0 } else { first & ~second != 0 and second & ~first != 0 }
}

// Returns the single courses that cover most of a new course's topics, and then the pair that does,
// if each of its halves adds something. It passes over what `is_known`, and proposes the next best.
pub fn Pool.proposals(
  self,
  target: Code,
  course: Course,
  is_known: fn(Combination) -> Bool,
) -> List<Proposal> {
  wanted = keys(course.topics)
  var related = List<(Size, u64)>()
  for at, mask in @masks(wanted) {
    if mask != 0 { related.push((at, mask)) }
  }

  related.sort_by(((_, mask)) => -mask.count_ones())
  var found = List<Proposal>()
  for (at, mask) in related {
    coverage = percent(mask, wanted)
    if coverage < least_coverage or found.size == most_singles { break }
    combination = @combine([at], target)
    if not is_known(combination) { found.push(Proposal { combination, coverage }) }
  }

  var best_pair: Proposal? = none, to_beat = least_coverage - 1
  for i, (first, first_mask) in related {
    for (second, second_mask) in related[i + 1..] {
      both = first_mask | second_mask
      has_room = @courses[first].credits + @courses[second].credits <= course.credits
      if not complement(first_mask, second_mask, has_room) { continue }
      if percent(both, wanted) <= to_beat { continue }
      if @courses[first].institution != @courses[second].institution { continue }
      combination = @combine([first, second], target)
      if is_known(combination) { continue }
      to_beat = percent(both, wanted)
      best_pair = Proposal { combination, coverage: to_beat }
    }
  }

  if best_pair is some(pair) { found.push(pair) }
  found
}

fn Pool.combine(self, positions: [Size], target: Code) -> Combination {
  Combination {
    institution: @courses[positions[0]].institution,
    courses: positions.map(at => @courses[at].code).sorted(),
    target,
  }
}
