import sim
import tasks
import ./samples { old_course }

fn three_courses() -> Ledger {
  Ledger([old_course("M1", 2.5), old_course("M2", 3), old_course("M3", grade: :f)])
}

fn Ledger.can_spend(self, place: Size) -> Bool { @unspent[place] > 0 }

test "an award is the lesser of what was earned and what the new course is worth" {
  (worth, expected): (CourseCredits, Credits) = each((5, 5), (5.5, 5.5), (6, 5.5))
  var ledger = three_courses()
  expect ledger.award([0, 1], "T", worth) == expected
  expect not ledger.can_spend(0) and not ledger.can_spend(1)
}

test "an award draws on its courses in the order that it's given them" {
  var ledger = three_courses()
  _ = ledger.award([1, 0], "T", 4)
  expect ledger.drawn == [1, 3, 0]
}

test "a course can't be spent twice, and a failed one can't be spent at all" {
  var ledger = three_courses()
  _ = ledger.award([0], "T", 1)
  expect ledger.can_spend(1) and not ledger.can_spend(2)

  sim.allow_panics(1)
  places: List<Size> = each([0], [1, 0], [1, 1], [2])
  expect tasks.isolated(() => {
    var next = copy ledger
    next.award(places, "U", 3)
  }) fails tasks.StopReport { .. }
}

test "a new course can't be awarded twice" {
  var ledger = three_courses()
  _ = ledger.award([0], "T", 1)

  sim.allow_panics(1)
  expect tasks.isolated(() => {
    var next = copy ledger
    next.award([1], "T", 3)
  }) fails tasks.StopReport { .. }

  expect ledger.award([1], "U", 3) == 3
}
