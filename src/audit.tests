// The assessment never makes a bad statement, so these are made by hand, each with one fault.
import ./catalog { Course, Electives, Program }
import ./credit { Progress }
import ./elective_credit { CourseLine, Reason }
import ./precedents { Precedent, Scope, Verdict }
import ./reviews { Status }
import ./samples { combination, old_course }
import ./terms { Credits }
import ./transcript { Grade, Year }

fn college() -> State {
  var state = State()
  state.catalog.put("BIG", Course { title: "Big", department: "MATH", credits: 5, topics: [] })
  state.catalog.put("SMALL", Course { title: "Small", department: "MATH", credits: 2, topics: [] })
  state
}

// It earns 9 credits.
fn taken() -> Transcript {
  [old_course("M1"), old_course("M2"), old_course("M3"), old_course("X", grade: :f)]
}

fn award(courses: Str, target: Str, credits: Credits, precedent: Text? = none) -> Award {
  Award {
    combination: combination(courses, target),
    title: "",
    credits,
    requirement: none,
    precedent,
  }
}

fn credit_of(take awards: List<Award>) -> Credit {
  awarded = awards.sum(each => each.credits)
  Credit {
    earned: 9,
    awarded,
    elective: 0,
    awards,
    requirements: [],
    unused: [],
    courses: none,
    is_best_fit: true,
  }
}

fn passes_if_approved(claimed: Credit) -> Bool {
  approvals = Map.of(claimed.awards, each => (each.combination, Status.approved))
  has_sound_awards(college(), taken(), approvals, claimed)
}

fn may_award(take awards: List<Award>) -> Bool { passes_if_approved(credit_of(awards)) }

test "no old course is spent twice, and no new one awarded twice" {
  expect may_award([]) and may_award([award("M1 M2", "BIG", 5), award("M3", "SMALL", 2)])
  expect not may_award([award("M1 M2", "BIG", 5), award("M2", "SMALL", 2)])
  expect not may_award([award("M1", "SMALL", 2), award("M2", "SMALL", 2)])
}

test "an award is of passed courses, for the lesser of their credits and its new course's" {
  change = Credits.units(each(-1, 0, 1))
  expect may_award([award("M1", "BIG", 3 + change)]) == (change == 0)
  expect may_award([award("M1", "SMALL", 2 + change)]) == (change == 0)
  expect not may_award([award("M1 X", "BIG", 3)]) and not may_award([award("M1 M9", "BIG", 3)])
  expect not may_award([award("M1", "UNKNOWN", 3)])
}

test "the totals have to agree with the transcript and the awards" {
  fair =
    credit_of([Award { ..award("M1", "BIG", 3), requirement: "Math" }, award("M2", "SMALL", 2)])
  expect not passes_if_approved(Credit { ..fair, earned: 12 })
  expect not passes_if_approved(Credit { ..fair, awarded: 6 })

  counted = Credits(each(3, 5))
  requirements: List<Progress> = [Progress { name: "Math", required: 5, counted }]
  expect passes_if_approved(Credit { ..fair, requirements }) == (counted == 3)
}

fn ruling(verdict: Verdict, last_year: Year = 2024, minimum_grade: Grade = :b) -> Precedent {
  scope = Scope { first_year: 2020, last_year, minimum_grade }
  Precedent { combination: combination("M1", "BIG"), verdict, scope, author: "max" }
}

// Whether an award may cite the one at `cited`, of these precedents from oldest to newest.
fn may_cite(cited: Size, oldest_first: [Precedent], review: Status? = none) -> Bool {
  var state = college(), own = Reviews()
  for at, precedent in oldest_first { state.precedents.put("P{at}", precedent) }
  if review is some(status) { own[combination("M1", "BIG")] = status }
  has_sound_awards(state, taken(), own, credit_of([award("M1", "BIG", 3, "P{cited}")]))
}

test "a cited precedent has to accept that combination for this student" {
  yes = ruling(:equivalent)
  expect may_cite(0, [yes]) and not may_cite(1, [yes])
  unfit = each(
    ruling(:not_equivalent),
    ruling(:equivalent, last_year: 2023),
    ruling(:equivalent, minimum_grade: :b_plus),
    Precedent { ..yes, is_retired: true },
    Precedent { ..yes, combination: combination("M1", "SMALL") },
  )

  expect not may_cite(0, [unfit])
}

test "a precedent can't be cited if a newer one applies" {
  (yes, no) = (ruling(:equivalent), ruling(:not_equivalent))
  expect not may_cite(0, [yes, no]) and may_cite(1, [no, yes])
  harmless = each(
    ruling(:not_equivalent, last_year: 2023),
    Precedent { ..no, is_retired: true },
    Precedent { ..no, combination: combination("M1", "SMALL") },
  )

  expect may_cite(0, [yes, harmless])
}

test "a precedent can't be cited against a ruling for this student" {
  review = each(Status.all)
  expect may_cite(0, [ruling(:equivalent)], review) == (review is :asked | :needs_syllabus)
}

// M1 is approved for SMALL, and M2 is withheld.
fn may_post(
  claimed: Credit,
  electives: Electives? = Electives { minimum_grade: :b, up_to: 5 },
) -> Bool {
  var state = college(), case = Case { program: "BSC", transcript: taken() }
  state.programs.put("BSC", Program { title: "Science", requirements: [], electives })
  case.reviews[combination("M1", "SMALL")] = :approved
  case.withholdings[old_course("M2").id()] = :withheld
  passes(state, case, claimed)
}

fn course_line(
  code: Str,
  in_award: Credits,
  elective: Credits,
  lost: Credits,
  reason: Reason? = none,
) -> CourseLine {
  CourseLine { institution: "STATE", code, in_award, elective, lost, reason, status: none }
}

fn fair_lines() -> List<CourseLine> {
  [
    course_line("M1", 2, 1, 0),
    course_line("M2", 0, 0, 3, :withheld),
    course_line("M3", 0, 2, 1, :over_limit),
    course_line("X", 0, 0, 0),
  ]
}

// The fair account, but for the `changed` lines. Its totals follow them.
fn account_with(changed: [CourseLine]) -> Credit {
  lines = fair_lines().map(line => changed.first_where(each => each.code == line.code) else line)
  elective = lines.sum(line => line.elective)
  Credit { ..credit_of([award("M1", "SMALL", 2)]), awarded: 2 + elective, elective, courses: lines }
}

test "each credit that was earned has to be accounted for exactly once" {
  fair = account_with([])
  expect may_post(fair)
  unfair = each(
    Credit { ..fair, courses: none },
    Credit { ..fair, courses: copy fair_lines()[..3] },
    Credit { ..fair, courses: fair_lines().reversed() },
    Credit { ..fair, elective: 2 },
    account_with([course_line("M2", 0, 0, 2, :withheld)]),
    account_with([course_line("M2", 0, 0, 4, :withheld)]),
    account_with([course_line("M2", 0, 0, 3)]),
    account_with([course_line("M1", 2, 1, 0, :over_limit)]),
    account_with([course_line("M1", 1, 1, 1, :over_limit)]),
    account_with([course_line("M1", 0, 3, 0), course_line("M3", 2, 0, 1, :over_limit)]),
    account_with([
      course_line("M1", 2, 2, -1, :over_limit),
      course_line("M3", 0, 1, 2, :over_limit),
    ]),
  )

  expect not may_post(unfair)
}

test "elective credit has to keep to the grade, the limit and the withholdings" {
  fair = account_with([])
  expect not may_post(fair, none)
  expect not may_post(fair, Electives { minimum_grade: :b_plus, up_to: 5 })
  expect not may_post(fair, Electives { minimum_grade: :b, up_to: 4.99 })
  expect not may_post(account_with([
    course_line("M2", 0, 2, 1, each(:withheld, :over_limit)),
    course_line("M3", 0, 0, 3, :over_limit),
  ]))
}

test "a loss has to have its true reason" {
  reason = each(Reason.all)
  expect may_post(account_with([course_line("M2", 0, 0, 3, reason)])) == (reason is :withheld)
  expect may_post(account_with([course_line("M3", 0, 2, 1, reason)])) == (reason is :over_limit)
  expect not may_post(account_with([course_line("M3", 0, 1, 2, reason)]))
}
