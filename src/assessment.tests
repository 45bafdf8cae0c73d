// Checks a case's matches and suggestions against a slow, plain reading of the rules in NOTES.md.
import random
import ./catalog { Course, Program, Requirement }
import ./credit { Award }
import ./precedents { Scope, Verdict }
import ./questions { Priority }
import ./samples { old_course }
import ./terms { Code, Credits, Title, Topics }
import ./transcript { OldCourse }

data World { state: State, case: Case }

fn draw_topics(edit rng: random.Rng) -> Topics {
  ["a", "b", "c", "d", "e"].filter(_ => rng.below(3) > 0).map(topic => Title(topic))
}

// From a half to `most`, in halves.
fn draw_credits(edit rng: random.Rng, most: Int) -> Credits {
  Credits.units(50 + 50 * rng.below(2 * most))
}

// A student who has no rulings yet. There are few topics and credits, so that ties are common.
fn draw(edit rng: random.Rng, old_count: Size, new_count: Size) -> World {
  var state = State(), requirements = List<Requirement>(), courses = List<OldCourse>()
  for n in 0..new_count {
    (credits, topics) = (draw_credits(edit rng, 5), draw_topics(edit rng))
    state.catalog.put("T{n}", Course { title: "New", department: "ANY", credits, topics })
  }

  for n in 0..rng.below(4) {
    choices = List.filled_by(1 + rng.below(new_count), _ => Code("T{rng.below(new_count)}"))
    credits = draw_credits(edit rng, 6)
    requirements.push(Requirement { name: "R{n}", credits, courses: choices })
  }

  for n in 0..old_count {
    courses.push(OldCourse {
      ..old_course("C{n}", draw_credits(edit rng, 3)),
      institution: if rng.below(5) == 0 { "CITY" } else { "STATE" },
      grade: if rng.below(10) == 0 { :f } else { :b },
      topics: draw_topics(edit rng),
    })
  }

  rng.shuffle(edit courses)
  state.programs.put("BSC", Program { title: "Science", requirements })
  World { state, case: Case { program: "BSC", transcript: courses } }
}

// Adds precedents and people's actions, each about one to four of the courses that were passed.
fn World.draw_rulings(edit self, edit rng: random.Rng, count: Size) {
  targets = @state.catalog.all().keys()
  for n in 0..count {
    var passed = @case.transcript.filter(course => course.grade is not :f)
    rng.shuffle(edit passed)
    institution = passed.first()?.institution else return
    courses = passed.filter(course => course.institution == institution)
    size = [1, 1, 2, 2, 3, 4][rng.below(6)]
    combination = combine(courses.first_items(size), targets[rng.below(targets.size)])
    if rng.below(3) == 0 {
      @case.reviews[combination] = Status.all[rng.below(Status.all.size)]
      continue
    }

    scope = Scope {
      first_year: 2020,
      last_year: 2023 + rng.below(2),
      minimum_grade: if rng.below(3) == 0 { :a } else { :c },
    }

    verdict: Verdict = if rng.below(3) == 0 { :not_equivalent } else { :equivalent }
    is_retired = rng.below(8) == 0
    @state.precedents.put("P{n}", Precedent { combination, verdict, scope, author: "", is_retired })
  }
}

fn combine(courses: [OldCourse], target: Str) -> Combination {
  codes = courses.map(course => course.code).sorted()
  Combination { institution: courses[0].institution, courses: codes, target }
}

// How many of the new course's topics any of the old ones taught.
fn covered(courses: [OldCourse], new: Course) -> Int {
  new.topics.count(topic => courses.any(course => course.topics.has(topic)))
}

fn topics_suggest(courses: [OldCourse], new: Course) -> Bool {
  together = covered(courses, new)
  if together == 0 or 2 * together < new.topics.size { return false }
  [first, second] = courses else return true
  alone = [covered([first], new), covered([second], new)]
  first.institution == second.institution
    and (alone.all(count => count < together)
      or (alone.all(count => count > 0) and first.credits + second.credits <= new.credits))
}

// Every drawn course is from 2024, and has a B or an F.
fn is_for_this_student(precedent: Precedent) -> Bool {
  precedent.scope.last_year == 2024 and precedent.scope.minimum_grade is :c
}

// What the topics or a precedent point to, and nobody has yet ruled on or referred.
fn World.unheard(self) -> List<Combination> {
  passed = @case.transcript.filter(course => course.grade is not :f)
  var groups = passed.map(course => List.filled(1, course))
  for at, first in passed {
    for second in passed[..at] { groups.push([first, second]) }
  }

  var found = Set<Combination>()
  for (target, new) in @state.catalog.all().to_list() {
    for courses in groups {
      if topics_suggest(courses, new) { found.add(combine(courses, target)) }
    }
  }

  in_force = @state.precedents.all().values().filter(precedent => not precedent.is_retired)
  for precedent in in_force {
    if precedent.verdict is :equivalent { found.add(precedent.combination) }
  }

  found.keys().filter(combination => {
    not @case.reviews.has(combination)
      and not in_force.any(each => each.combination == combination and is_for_this_student(each))
  })
}

// Every candidate, most useful first. The fit, which gave `so_far`, has tests of its own.
fn World.candidates(self, so_far: Credit) -> List<(Combination, Priority)> {
  var ranked = List<(Combination, Priority)>()
  for combination in @unheard() {
    courses = @case.transcript.filter(course => combination.includes(course))
    priority = @priority(courses, combination.target, so_far)
    is_free = not so_far.awards.any(award => is_replaced(award, courses, combination.target))
    if is_free or priority.degree_credits > 0 { ranked.push((combination, priority)) }
  }

  ranked.sorted_by(
    ((combination, priority)) => (
      (-priority.degree_credits, -priority.coverage, -priority.credits),
      (combination.institution, combination.courses.join(" "), combination.target),
    )
  )
}

fn is_replaced(award: Award, courses: [OldCourse], target: Str) -> Bool {
  award.combination.target == target or courses.any(course => award.combination.includes(course))
}

fn counted(awards: [Award], requirements: [Requirement]) -> Credits {
  requirements.sum(each => {
    min(
      awards.filter(award => award.requirement == each.name).sum(award => award.credits),
      each.credits,
    )
  })
}

// Its degree credits come from trying it in each requirement, in place of the awards in its way.
fn World.priority(self, courses: [OldCourse], target: Str, so_far: Credit) -> Priority {
  new = @state.course(target)
  credits = min(courses.sum(course => course.credits), new.credits)
  requirements = (@state.programs.get("BSC") else panic("it was drawn")).requirements
  var degree_credits: Credits = 0
  for requirement in requirements {
    if not requirement.courses.has(target) { continue }
    var awards = so_far.awards.filter(award => not is_replaced(award, courses, target))
    combination = combine(courses, target)
    awards.push(Award {
      combination,
      title: "",
      credits,
      requirement: requirement.name,
      precedent: none,
    })

    gain = counted(awards, requirements) - counted(so_far.awards, requirements)
    degree_credits = max(degree_credits, gain)
  }

  coverage = if new.topics.is_empty() { 0 } else { 100 * covered(courses, new) / new.topics.size }
  Priority { degree_credits, coverage, credits }
}

fn World.suggested(self, matches: [Match]) -> List<(Combination, Priority)> {
  matches
    .filter(each => each.status is :asked and not @case.reviews.has(each.combination))
    .map(each => (each.combination, each.priority else panic("a question has a priority")))
}

test "every candidate is suggested when there are too few to reach a limit" (seed: u64) {
  var rng = random.new(seed)
  world = draw(edit rng, old_count: 2, new_count: 1)
  Assessment { matches, credit } = assess(world.state, world.case)
  expect world.suggested(matches) == world.candidates(credit)
}

// Whether the suggestions `ahead` of a candidate have filled one of its limits.
fn is_crowded_out(candidate: Combination, ahead: [Combination]) -> Bool {
  ahead.count(other => other.target == candidate.target) >= 4 or candidate.courses.any(code => {
    ahead.count(other => other.institution == candidate.institution and other.courses.has(code))
      >= 3
  })
}

fn World.expect_most_useful(self) {
  Assessment { matches, credit } = assess(@state, @case)
  var ahead = List<Combination>(), expected = List<(Combination, Priority)>()
  for (candidate, priority) in @candidates(credit) {
    if is_crowded_out(candidate, ahead) { continue }
    ahead.push(candidate)
    expected.push((candidate, priority))
  }

  expect @suggested(matches) == expected
}

test "a candidate is left out only when better suggestions have filled a limit" (seed: u64) {
  var rng = random.new(seed)
  (old_count, new_count, rulings) = (1 + rng.below(12), 1 + rng.below(20), rng.below(16))
  var world = draw(edit rng, old_count, new_count)
  world.draw_rulings(edit rng, rulings)
  world.expect_most_useful()
}

// They all want the same new courses, so the last of them has to look a long way down the catalog.
fn all_alike(old_count: Size, new_credits: Credits) -> World {
  var state = State()
  state.programs.put("BSC", Program { title: "Science", requirements: [] })
  new = Course { title: "New", department: "ANY", credits: new_credits, topics: ["a"] }
  for n in 0..old_count + 8 { state.catalog.put("T{n}", new) }
  transcript = List.filled_by(old_count, n => old_course("C{n}", topics: "a"))
  World { state, case: Case { program: "BSC", transcript } }
}

test "old courses that are all alike each get their share of suggestions" {
  all_alike(each(1, 2, 3, 4, 5, 6, 7, 8, 9, 24), Credits(each(3, 6))).expect_most_useful()
}

test "each course of the longest transcript gets its share too" {
  set_time_limit(120s)
  all_alike(100, 3).expect_most_useful()
}

test "cutting the shortlists changes nothing when the catalog is much longer than they are" {
  set_time_limit(120s)
  (old_count, new_count) = each((2, 1_000), (7, 400), (30, 120))
  var rng = random.new(u64(each(1, 2)))
  var world = draw(edit rng, old_count, new_count)
  world.draw_rulings(edit rng, old_count / 2)
  world.expect_most_useful()
}

// Where a combination stands by precedents and people's actions alone.
fn World.ruled_status(self, combination: Combination) -> Status? {
  own = @case.reviews.get(combination)
  if own is some(status) and status is not :asked | :needs_syllabus { return status }
  oldest_first = @state.precedents.all().values()
  newest = oldest_first.last_where(each => {
    each.combination == combination and not each.is_retired and is_for_this_student(each)
  })

  match newest?.verdict {
    some(:equivalent) => :approved
    some(:not_equivalent) => :refused
    none => own
  }
}

// The claims only limit what's awarded, so this also looks for credit that was wrongly withheld.
test "what's accepted is awarded, unless another award has one of its courses" (seed: u64) {
  var rng = random.new(seed)
  var world = draw(edit rng, old_count: 3, new_count: 2)
  world.draw_rulings(edit rng, 10)
  Assessment { matches, credit } = assess(world.state, world.case)
  precedents = world.state.precedents.all().values()
  for combination in world.case.reviews.keys() + precedents.map(each => each.combination) {
    status = world.ruled_status(combination) else continue
    expect matches.filter(each => each.combination == combination).map(each => each.status)
      == [status]
    if status is not :approved | :granted { continue }
    expect credit.awards.any(award => {
      award.combination.target == combination.target
        or combination.courses.any(code => award.combination.courses.has(code))
    })
  }
}

// The questions that people have acted on, which may be about courses that an award already has.
fn World.open_reviews(self, matches: [Match]) -> List<(Combination, Priority)> {
  matches
    .filter(each => each.status.is_open and @case.reviews.has(each.combination))
    .map(each => (each.combination, each.priority else panic("a question has a priority")))
}

fn World.gain_from_approving(self, combination: Combination) -> Credits {
  var approved = copy @case
  approved.reviews[combination] = :approved
  assess(@state, approved).credit.requirements.sum(each => each.counted)
    - assess(@state, @case).credit.requirements.sum(each => each.counted)
}

// Whether no award could move to another requirement, and no accepted match waits to replace one.
fn World.is_rigid(self, standing: Assessment) -> Bool {
  requirements = (@state.programs.get("BSC") else panic("it was drawn")).requirements
  awards = standing.credit.awards
  standing.matches.count(each => each.status.is_accepted) == awards.size and awards.all(award => {
    requirements.all(each => {
      not each.courses.has(award.combination.target) or award.requirement == each.name
    })
  })
}

test "a referred question is ranked by its topics and by what approving it would add" (seed: u64) {
  var rng = random.new(seed)
  var world = draw(edit rng, old_count: 4, new_count: 5)
  world.draw_rulings(edit rng, 12)
  for _, edit status in world.case.reviews {
    if not status.is_accepted { status = :asked }
  }

  standing = assess(world.state, world.case)
  for (combination, priority) in world.open_reviews(standing.matches) {
    courses = world.case.transcript.filter(course => combination.includes(course))
    expect priority == world.priority(courses, combination.target, standing.credit)

    gain = world.gain_from_approving(combination)
    expect 0 <= priority.degree_credits <= gain
    if world.is_rigid(standing) { expect priority.degree_credits == gain }
  }
}

// A statement can be posted once nothing is asked. Moving the other awards is no part of a match's
// worth, so this looks only where none could move.
test "the questions don't run out while a match could still add to the degree" (seed: u64) {
  var rng = random.new(seed)
  var world = draw(edit rng, old_count: 4, new_count: 3)
  world.draw_rulings(edit rng, 3)
  var standing = assess(world.state, world.case)
  while rng.choice(standing.matches.filter(each => each.status.is_open)) is some(question) {
    world.case.reviews[question.combination] = if rng.below(2) == 0 { :approved } else { :refused }
    standing = assess(world.state, world.case)
  }

  if not world.is_rigid(standing) { return }
  for combination in world.unheard() { expect world.gain_from_approving(combination) == 0 }
}
