// Checks a case's suggestions against a slow, plain reading of the rules in NOTES.md.
import random
import ./catalog { Course, Program, Requirement }
import ./questions { Priority }
import ./samples { old_course }
import ./terms { Code, Credits, Title, Topics }
import ./transcript { OldCourse }

data World { state: State, case: Case }

fn draw_topics(edit rng: random.Rng) -> Topics {
  ["a", "b", "c", "d", "e"].filter(_ => rng.below(3) > 0).map(topic => Title(topic))
}

// From a half to `most`, in halves.
fn draw_credits(edit rng: random.Rng, most: Int) -> Credits {
  Credits.units(50 + 50 * rng.below(2 * most))
}

// A student who has no rulings yet. There are few topics and credits, so that ties are common.
fn draw(edit rng: random.Rng, old_count: Size, new_count: Size) -> World {
  var state = State {}, requirements = List<Requirement>(), courses = List<OldCourse>()
  for n in 0..new_count {
    (credits, topics) = (draw_credits(edit rng, 5), draw_topics(edit rng))
    state.catalog.put("T{n}", Course { title: "New", department: "ANY", credits, topics })
  }

  for n in 0..rng.below(4) {
    choices = List.filled_by(1 + rng.below(new_count), _ => Code("T{rng.below(new_count)}"))
    credits = draw_credits(edit rng, 6)
    requirements.push(Requirement { name: "R{n}", credits, courses: choices })
  }

  for n in 0..old_count {
    courses.push(OldCourse {
      ..old_course("C{n}", draw_credits(edit rng, 3)),
      institution: if rng.below(5) == 0 { "CITY" } else { "STATE" },
      grade: if rng.below(10) == 0 { :f } else { :b },
      topics: draw_topics(edit rng),
    })
  }

  rng.shuffle(edit courses)
  state.programs.put("BSC", Program { title: "Science", requirements })
  World { state, case: Case { program: "BSC", transcript: courses } }
}

fn combine(courses: [OldCourse], target: Str) -> Combination {
  codes = courses.map(course => course.code).sorted()
  Combination { institution: courses[0].institution, courses: codes, target }
}

// How many of the new course's topics any of the old ones taught.
fn covered(courses: [OldCourse], new: Course) -> Int {
  new.topics.count(topic => courses.any(course => course.topics.has(topic)))
}

fn topics_suggest(courses: [OldCourse], new: Course) -> Bool {
  together = covered(courses, new)
  if together == 0 or 2 * together < new.topics.size { return false }
  [first, second] = courses else return true
  alone = [covered([first], new), covered([second], new)]
  first.institution == second.institution
    and (alone.all(count => count < together)
      or (alone.all(count => count > 0) and first.credits + second.credits <= new.credits))
}

// Every candidate, most useful first. The fit, which gave `so_far`, has tests of its own.
fn World.candidates(self, so_far: Credit) -> List<(Combination, Priority)> {
  unspent = @case.transcript.filter(course => {
    course.grade is not :f and not so_far.awards.any(line => line.combination.includes(course))
  })

  var groups = unspent.map(course => List.filled(1, course))
  for at, first in unspent {
    for second in unspent[..at] { groups.push([first, second]) }
  }

  var found = List<(Combination, Priority)>()
  for (target, new) in @state.catalog.all().to_list() {
    if so_far.awards.any(line => line.combination.target == target) { continue }
    for courses in groups {
      if not topics_suggest(courses, new) { continue }
      found.push((combine(courses, target), @priority(courses, target, so_far)))
    }
  }

  found.sorted_by(
    ((combination, priority)) => (
      (-priority.degree_credits, -priority.coverage, -priority.credits),
      (combination.institution, combination.courses.join(" "), combination.target),
    )
  )
}

fn World.priority(self, courses: [OldCourse], target: Str, so_far: Credit) -> Priority {
  new = @state.course(target)
  credits = min(courses.sum(course => course.credits), new.credits)
  var degree_credits: Credits = 0
  for at, requirement in (@state.programs.get("BSC") else panic("it was drawn")).requirements {
    if not requirement.courses.has(target) { continue }
    missing = requirement.credits - so_far.requirements[at].counted
    degree_credits = max(degree_credits, min(credits, missing))
  }

  coverage = if new.topics.is_empty() { 0 } else { 100 * covered(courses, new) / new.topics.size }
  Priority { degree_credits, coverage, credits }
}

fn World.suggested(self, matches: [Match]) -> List<(Combination, Priority)> {
  matches
    .filter(each => each.status is :asked and not @case.reviews.has(each.combination))
    .map(each => (each.combination, each.priority else panic("a question has a priority")))
}

test "every candidate is suggested when there are too few to reach a limit" (seed: u64) {
  var rng = random.new(seed)
  world = draw(edit rng, old_count: 2, new_count: 1)
  Assessment { matches, credit } = assess(world.state, world.case)
  expect world.suggested(matches) == world.candidates(credit)
}
