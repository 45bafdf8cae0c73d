// Checks each course's line against a slow reading of NOTES.md, which hands out half a credit at a
// time.
import random
import ./catalog { Electives }
import ./elective_credit { Reason }
import ./samples { old_course }
import ./transcript { Grade, OldCourse }
import ./withholdings { Status, Withholdings }

data World { transcript: Transcript, accepted: List<Accepted>, policy: Policy }

const half: Credits = 0.5

fn draw_halves(edit rng: random.Rng, most: Int) -> Credits { half * (1 + rng.below(2 * most)) }

fn draw_grade(edit rng: random.Rng) -> Grade { Grade.all[rng.below(Grade.all.size)] }

// Each code may be at two institutions, and the transcript isn't in the order of the codes.
fn draw(seed: u64) -> World {
  var rng = random.new(seed), courses = List<OldCourse>(), withholdings = Withholdings()
  for n in 0..1 + rng.below(10) {
    course = OldCourse {
      ..old_course("C{n / 2}", draw_halves(edit rng, 4), grade: draw_grade(edit rng)),
      institution: if n % 2 == 0 { "STATE" } else { "CITY" },
    }

    if rng.below(3) == 0 {
      withholdings[course.id()] = Status.all[rng.below(Status.all.size)]
    }

    courses.push(course)
  }

  var accepted = List<Accepted>()
  for n in 0..rng.below(5) {
    rng.shuffle(edit courses)
    institution = courses[0].institution
    passed = courses.filter(course => course.institution == institution and course.grade is not :f)
    if passed.is_empty() { continue }
    codes = passed.first_items(1 + rng.below(4)).map(course => course.code).sorted()
    accepted.push(Accepted {
      combination: Combination { institution, courses: codes, target: "T{n}" },
      course: Course {
        title: "New",
        department: "ANY",
        credits: draw_halves(edit rng, 8),
        topics: [],
      },
      precedent: none,
    })
  }

  rng.shuffle(edit courses)
  offered = Electives { minimum_grade: draw_grade(edit rng), up_to: draw_halves(edit rng, 16) }
  electives = if rng.below(5) == 0 { none } else { some(offered) }
  World { transcript: courses, accepted, policy: Policy { electives, withholdings: withholdings } }
}

fn World.credit(self) -> Credit { tally(@transcript, @accepted, [], @policy) }

// Grades are listed from best to worst.
fn World.is_low(self, course: OldCourse) -> Bool {
  @policy.electives is some(offered) and Int(course.grade) > Int(offered.minimum_grade)
}

fn World.is_withheld(self, course: OldCourse) -> Bool {
  @policy.withholdings.get(course.id()) is some(:withheld | :appealed | :denied)
}

fn World.expected_lines(self, awards: [Award]) -> List<CourseLine> {
  var lines = @transcript.map(course => CourseLine {
    institution: course.institution,
    code: course.code,
    in_award: 0,
    elective: 0,
    lost: if course.grade is :f { 0 } else { course.credits },
    reason: none,
    status: @policy.withholdings.get(course.id()),
  })

  var awarded: Credits = 0
  for award in awards {
    goal = awarded + award.credits
    for is_barred in [true, false] {
      for place, course in @transcript {
        if not award.combination.includes(course) { continue }
        if (@is_low(course) or @is_withheld(course)) != is_barred { continue }
        while awarded < goal and lines[place].lost > 0 {
          lines[place].lost -= half
          lines[place].in_award += half
          awarded += half
        }
      }
    }
  }

  for place, course in @transcript {
    while lines[place].lost > 0 and lines[place].reason is none {
      lines[place].reason = @refusal(course, awarded)
      if lines[place].reason is not none { break }
      lines[place].lost -= half
      lines[place].elective += half
      awarded += half
    }
  }

  lines
}

// Why a student who has been awarded this much can't have any more of a course.
fn World.refusal(self, course: OldCourse, awarded: Credits) -> Reason? {
  offered = @policy.electives else return :no_electives
  if @is_low(course) { return :low_grade }
  if @is_withheld(course) { return :withheld }
  if awarded >= offered.up_to { :over_limit } else { none }
}

test "each course's line is what the rules give it" (seed: u64) {
  world = draw(seed)
  total = world.credit()
  lines = world.expected_lines(total.awards)
  expect total.courses == lines and total.elective == lines.sum(line => line.elective)
  expect total.awarded + lines.sum(line => line.lost) == total.earned
}

test "electives take nothing from the awards" (seed: u64) {
  world = draw(seed)
  plain = World { ..world, policy: Policy { electives: none, withholdings: Map() } }.credit()
  expect world.credit().awards.sum(award => award.credits) == plain.awarded
}

test "withholding and the limit on electives change no award" (seed: u64) {
  world = if seed % 2 == 0 { draw(seed) } else { draw_rivals(seed) }
  total = world.credit()
  electives = world.policy.electives.map(offered => Electives { ..offered, up_to: 1_000 })
  for withheld in world.transcript {
    withholdings = Map.of_pairs([(withheld.id(), Status.withheld)])
    other = World { ..world, policy: Policy { electives, withholdings: withholdings } }.credit()
    expect total.awards == other.awards and total.unused == other.unused
  }
}

test "withholding a course never raises a total, or costs more than that course" (seed: u64) {
  world = draw(seed)
  awarded = world.credit().awarded
  for course in world.transcript {
    var stricter = copy world
    stricter.policy.withholdings[course.id()] = :withheld
    expect awarded - course.credits <= stricter.credit().awarded <= awarded
  }
}

// Its matches compete for two new courses, and their credits often tie.
fn draw_rivals(seed: u64) -> World {
  var rng = random.new(seed), accepted = List<Accepted>()
  transcript = List.filled_by(5, n => {
    old_course(
      "C{n}",
      2 * half * (1 + rng.below(3)),
      grade: [Grade.b, :c, :c_minus, :pass][rng.below(4)],
    )
  })

  for _ in 0..6 {
    courses = Set.of(List.filled_by(1 + rng.below(2), _ => transcript[rng.below(5)].code)).keys()
    (target, credits) = [("X", Credits(2)), ("Y", Credits(3))][rng.below(2)]
    accepted.push(Accepted {
      combination: Combination { institution: "STATE", courses: courses.sorted(), target },
      course: Course { title: "New", department: "ANY", credits, topics: [] },
      precedent: none,
    })
  }

  electives = Electives { minimum_grade: :c, up_to: draw_halves(edit rng, 16) }
  World { transcript, accepted, policy: Policy { electives, withholdings: Map() } }
}

test "no choice of matches that awards as much would give the student more in all" (seed: u64) {
  world = draw_rivals(seed)
  chosen = world.credit()
  for first in world.accepted {
    for second in world.accepted {
      other = World { ..world, accepted: [first, second] }.credit()
      if other.awards.sum(award => award.credits) == chosen.awards.sum(award => award.credits) {
        expect other.awarded <= chosen.awarded
      }
    }
  }
}
