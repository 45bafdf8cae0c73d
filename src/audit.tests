// The assessment never makes a bad statement, so these are made by hand, each with one fault.
import ./catalog { Course }
import ./credit { Progress }
import ./precedents { Precedent, Scope, Verdict }
import ./reviews { Status }
import ./samples { combination, old_course }
import ./terms { Credits }
import ./transcript { Grade, Year }

fn college() -> State {
  var state = State()
  state.catalog.put("BIG", Course { title: "Big", department: "MATH", credits: 5, topics: [] })
  state.catalog.put("SMALL", Course { title: "Small", department: "MATH", credits: 2, topics: [] })
  state
}

// It earns 9 credits.
fn taken() -> Transcript {
  [old_course("M1"), old_course("M2"), old_course("M3"), old_course("X", grade: :f)]
}

fn award(courses: Str, target: Str, credits: Credits, precedent: Text? = none) -> Line {
  Line {
    combination: combination(courses, target),
    title: "",
    credits,
    requirement: none,
    precedent,
  }
}

fn credit_of(take awards: List<Line>) -> Credit {
  awarded = awards.sum(line => line.credits)
  Credit {
    earned: 9,
    awarded,
    elective: 0,
    awards,
    requirements: [],
    unused: [],
    courses: none,
    is_best_fit: true,
  }
}

fn passes_if_approved(claimed: Credit) -> Bool {
  approvals = Map.of(claimed.awards, line => (line.combination, Status.approved))
  passes(college(), taken(), approvals, claimed)
}

fn may_award(take awards: List<Line>) -> Bool { passes_if_approved(credit_of(awards)) }

test "no old course is spent twice, and no new one awarded twice" {
  expect may_award([]) and may_award([award("M1 M2", "BIG", 5), award("M3", "SMALL", 2)])
  expect not may_award([award("M1 M2", "BIG", 5), award("M2", "SMALL", 2)])
  expect not may_award([award("M1", "SMALL", 2), award("M2", "SMALL", 2)])
}

test "an award is of passed courses, for the lesser of their credits and its new course's" {
  change = Credits.units(each(-1, 0, 1))
  expect may_award([award("M1", "BIG", 3 + change)]) == (change == 0)
  expect may_award([award("M1", "SMALL", 2 + change)]) == (change == 0)
  expect not may_award([award("M1 X", "BIG", 3)]) and not may_award([award("M1 M9", "BIG", 3)])
  expect not may_award([award("M1", "UNKNOWN", 3)])
}

test "the totals have to agree with the transcript and the awards" {
  fair = credit_of([Line { ..award("M1", "BIG", 3), requirement: "Math" }, award("M2", "SMALL", 2)])
  expect not passes_if_approved(Credit { ..fair, earned: 12 })
  expect not passes_if_approved(Credit { ..fair, awarded: 6 })

  counted = Credits(each(3, 5))
  requirements: List<Progress> = [Progress { name: "Math", required: 5, counted }]
  expect passes_if_approved(Credit { ..fair, requirements }) == (counted == 3)
}

fn ruling(verdict: Verdict, last_year: Year = 2024, minimum_grade: Grade = :b) -> Precedent {
  scope = Scope { first_year: 2020, last_year, minimum_grade }
  Precedent { combination: combination("M1", "BIG"), verdict, scope, author: "max" }
}

// Whether an award may cite the one at `cited`, of these precedents from oldest to newest.
fn may_cite(cited: Size, oldest_first: [Precedent], review: Status? = none) -> Bool {
  var state = college(), own = Reviews()
  for at, precedent in oldest_first { state.precedents.put("P{at}", precedent) }
  if review is some(status) { own[combination("M1", "BIG")] = status }
  passes(state, taken(), own, credit_of([award("M1", "BIG", 3, "P{cited}")]))
}

test "a cited precedent has to accept that combination for this student" {
  yes = ruling(:equivalent)
  expect may_cite(0, [yes]) and not may_cite(1, [yes])
  unfit = each(
    ruling(:not_equivalent),
    ruling(:equivalent, last_year: 2023),
    ruling(:equivalent, minimum_grade: :b_plus),
    Precedent { ..yes, is_retired: true },
    Precedent { ..yes, combination: combination("M1", "SMALL") },
  )

  expect not may_cite(0, [unfit])
}

test "a precedent can't be cited if a newer one applies" {
  (yes, no) = (ruling(:equivalent), ruling(:not_equivalent))
  expect not may_cite(0, [yes, no]) and may_cite(1, [no, yes])
  harmless = each(
    ruling(:not_equivalent, last_year: 2023),
    Precedent { ..no, is_retired: true },
    Precedent { ..no, combination: combination("M1", "SMALL") },
  )

  expect may_cite(0, [yes, harmless])
}

test "a precedent can't be cited against a ruling for this student" {
  review = each(Status.all)
  expect may_cite(0, [ruling(:equivalent)], review) == (review is :asked | :needs_syllabus)
}
