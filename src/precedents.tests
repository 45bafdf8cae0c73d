import json
import ./samples { combination, old_course }

fn pair_ruling(minimum_grade: Grade = :c) -> Precedent {
  Precedent {
    combination: combination("M1 M2", "MATH-110"),
    verdict: :equivalent,
    scope: Scope { first_year: 2020, last_year: 2024, minimum_grade },
    author: "max",
  }
}

test "each course has to be in the years, which include both ends" {
  year = each(2019, 2020, 2024, 2025, 9999)
  transcript = [old_course("M2", year: year), old_course("M1")]
  expect pair_ruling().applies_to(transcript) == (year == 2020 or year == 2024)
}

test "each course has to reach the minimum grade, and a failed one never does" {
  best_first = "A+ A A- B+ B B- C+ C C- D+ D D- P F".words()
    .map(letter => { json.decode<Grade>(json.quote(letter)) })

  (got, needed) = (each(0..14), each(0..14))
  transcript = [old_course("M1", grade: :a_plus), old_course("M2", grade: best_first[got])]
  expect pair_ruling(best_first[needed]).applies_to(transcript) == (got <= needed and got != 13)
}

test "half of a pair, another institution's course and a retired precedent don't count" {
  (first, second) = (old_course("M1"), old_course("M2"))
  expect not pair_ruling().applies_to([]) and not pair_ruling().applies_to([first])
  expect not pair_ruling().applies_to([first, OldCourse { ..second, institution: "CITY" }])
  expect not Precedent { ..pair_ruling(), is_retired: true }.applies_to([first, second])
}
