// A department makes a precedent along with its decision about one student.
import json
import tasks
import server/scenarios { becomes_true }
import ../cases { Match }
import ./helpers {
  College, Student, appoint, fields, id_of, old_course, outcome, restart, retire, ruling, scope,
  with_college,
}

with scenarios

// Ann, Bob, Cat and Dev took only M1, which for each is a question about CALC. The usual `scope()`
// covers Ann and Bob, but not Cat's year or Dev's grade.
fn College.admit_classmates(self) -> [Student; 4] {
  @require_only("CALC", 4, "limits")
  [
    @admit("ann", [old_course("M1", "limits", 2024, "B", credits: 5)]),
    @admit("bob", [old_course("M1", "limits", 2022, "C", credits: 5)]),
    @admit("cat", [old_course("M1", "limits", 2021, "A", credits: 5)]),
    @admit("dev", [old_course("M1", "limits", 2025, "C-", credits: 5)]),
  ]
}

const m1_for_calc = `{"institution":"CC","courses":["M1"],"target":"CALC"}`
const still_asked = "asked 0.00"

// The status of the student's only match, what they're awarded, and any precedent that it cites.
fn Student.standing(self) -> Text {
  case = @case()
  [only] = json.decode<List<Match>>(case.json_at("matches")) else panic("not just one match")
  cited = only.precedent.map(id => " by {id}") else ""
  "{only.status.name} {case.json_at("credit.awarded")}{cited}"
}

fn standings(students: [Student]) -> List<Text> { students.map(each => each.standing()) }

fn College.is_untouched(self, students: [Student]) -> Bool {
  @precedents() == 0
    and students.all(each => each.entries() == 0 and each.standing() == still_asked)
}

fn College.verdict(self, id: Str) -> Text { @math.get("/precedents/{id}").text_at("verdict") }

// Whether MATH's queue comes to have just these students.
fn College.comes_to_ask_about(self, students: [Student]) -> Bool {
  expected = students.map(each => id_of(each.client)).sorted()
  becomes_true(5m, () => {
    fields(@registrar.get("/departments/MATH/questions"), "items", "student").sorted() == expected
  })
}

test "an approval becomes a precedent, which is listed, applied and retired like any other" {
  is_restarted = each(false, true)
  with_college(college => {
    students = college.admit_classmates()
    [ann, bob, cat, dev] = students
    expect standings(students) == List.filled(4, Text(still_asked))
    approval = ann.act(college.math, "approve", precedent: scope())
    expect approval.status() == 200 and approval.text_at("status") == "approved"
    id = approval.text_at("precedent")
    if is_restarted { restart() }

    stated = json.object()
      .put("id", id)
      .raw("combination", m1_for_calc)
      .put("verdict", "equivalent")
      .put("first_year", 2022)
      .put("last_year", 2025)
      .put("minimum_grade", "C")
      .put("author", id_of(college.math))
      .put("is_retired", false)
      .finish()
    expect bob.client.get("/precedents/{id}").body == stated
    expect bob.client.get("/precedents").json_at("items") == "[{stated}]"
    expect standings(students)
      == ["approved 4.00", "approved 4.00 by {id}", still_asked, still_asked]
    expect college.comes_to_ask_about([cat, dev])
    expect ann.entries() == 1 and bob.entries() == 0

    expect retire(college.math, id).status() == 200
    expect standings(students) == ["approved 4.00", still_asked, still_asked, still_asked]
    expect college.comes_to_ask_about([bob, cat, dev])
  })
}

test "a refusal becomes a precedent, and reconsidering it makes a newer one" {
  with_college(college => {
    students = college.admit_classmates()
    [ann, _, _, _] = students
    first = ann.act(college.math, "refuse", precedent: scope()).text_at("precedent")
    expect college.verdict(first) == "not_equivalent"
    expect standings(students)
      == ["refused 0.00", "refused 0.00 by {first}", still_asked, still_asked]

    second = ann.act(college.math, "reconsider", precedent: scope()).text_at("precedent")
    expect college.verdict(second) == "equivalent" and college.precedents() == 2
    expect standings(students)
      == ["approved 4.00", "approved 4.00 by {second}", still_asked, still_asked]
  })
}

test "revoking what a precedent gave can make a precedent that refuses it" {
  with_college(college => {
    students = college.admit_classmates()
    [ann, bob, _, _] = students
    expect ann.act(college.math, "approve", precedent: scope()).status() == 200
    revoked = bob.act(college.math, "revoke", precedent: scope(last_year: 2022, minimum_grade: "F"))
    expect college.verdict(revoked.text_at("precedent")) == "not_equivalent"
    expect standings(students) == ["approved 4.00", "refused 0.00", still_asked, still_asked]
  })
}

test "a decision stands though the precedent that's made with it doesn't cover its student" {
  with_college(college => {
    students = college.admit_classmates()
    [_, _, cat, _] = students
    id = cat.act(college.math, "approve", precedent: scope()).text_at("precedent")
    by_precedent = "approved 4.00 by {id}"
    expect standings(students) == [by_precedent, by_precedent, "approved 4.00", still_asked]
  })
}

test "a bad precedent gets 400 before any other error, as does one that goes with no decision" {
  with_college(college => {
    students = college.admit_classmates()
    [ann, bob, _, _] = students
    backwards = scope(first_year: 2025, last_year: 2022)
    bad_scopes: List<Text> = [
      backwards,
      `{"first_year":2022,"last_year":2025}`,
      `{"first_year":2022,"minimum_grade":"C"}`,
      `{"last_year":2025,"minimum_grade":"C"}`,
      scope(first_year: 1899),
      scope(last_year: 10_000),
      scope(minimum_grade: "E"),
      `{"first_year":2022,"last_year":2025,"minimum_grade":"C","verdict":"not_equivalent"}`,
      `[2022,2025,"C"]`,
      `true`,
    ]

    // Without a precedent, the dean would get 403 and Bob 404.
    for member in [college.math, college.dean, bob.client] {
      for bad in bad_scopes {
        expect ann.act(member, "approve", precedent: bad).status() == 400
      }

      for action in ["refer", "request_syllabus", "send_syllabus", "appeal", "set_aside"] {
        expect outcome(ann.act(member, action, note: "", precedent: scope())) == "400 bad_request"
      }
    }

    alone =
      college.math.post("/precedents", ruling("M1", "CALC", first_year: 2025, last_year: 2024))
    expect ann.act(college.math, "revoke", note: "", version: "x", precedent: backwards).body
      == alone.body

    for precedent in [scope(), "null"] {
      withholding =
        json.object().put("institution", "CC").put("code", "M1").put("action", "withhold")
      body = withholding.put("note", "Because.").raw("precedent", precedent).finish()
      expect college.registrar.post("{ann.path}/electives", body).status() == 400
    }

    expect college.is_untouched(students)
    expect ann.act_on_course(college.registrar, "withhold", "M1").status() == 200
  })
}

test "a refused action makes no precedent, and nor does one that doesn't ask for it" {
  precedent: Str? = each(none, some("null"))
  with_college(college => {
    students = college.admit_classmates()
    [ann, bob, _, dev] = students
    expect outcome(ann.act(college.math, "approve", version: "x", precedent: scope()))
      == "409 case_changed"
    expect outcome(ann.act(college.math, "reconsider", precedent: scope())) == "409 wrong_status"
    expect outcome(ann.act(college.math, "revoke", note: "", precedent: scope()))
      == "400 needs_note"
    expect outcome(ann.act(college.registrar, "approve", precedent: scope())) == "403 forbidden"
    expect outcome(ann.act(college.english, "approve", precedent: scope())) == "404 not_found"
    expect college.is_untouched(students)

    expect ann.act(college.math, "approve", precedent: precedent).body
      == `{"combination":` + m1_for_calc + `,"status":"approved"}`
    expect dev.act(college.math, "refuse", precedent: precedent).status() == 200
    expect dev.post(college.registrar).status() == 201
    expect outcome(dev.act(college.math, "reconsider", precedent: scope())) == "409 posted"
    expect college.precedents() == 0 and bob.standing() == still_asked
  })
}

test "repeating a decision's idempotency key makes no second precedent" {
  with_college(college => {
    [ann, _, _, _] = college.admit_classmates()
    retrying = college.math.with_header("idempotency-key", "k")
    id = ann.act(retrying, "approve", precedent: scope()).text_at("precedent")
    expect ann.act(retrying, "approve", precedent: scope()).text_at("precedent") == id
      and college.precedents() == 1
  })
}

test "a dean's decision can't be made a precedent, and isn't saved if it asks to be" {
  (decision, standing) = each(("grant", "granted 4.00"), ("deny", "denied 0.00"))
  with_college(college => {
    [ann, bob, _, _] = college.admit_classmates()
    expect ann.act(college.math, "refuse").status() == 200
    expect ann.act(ann.client, "appeal").status() == 200
    expect outcome(ann.act(college.dean, decision, precedent: scope())) == "403 forbidden"
    expect outcome(ann.act(college.dean, decision, version: "x", precedent: scope()))
      == "403 forbidden"
    expect ann.standing() == "appealed 0.00" and ann.entries() == 2 and college.appeals() == 1

    expect ann.act(college.dean, decision, precedent: "null").status() == 200
    expect ann.standing() == standing and bob.standing() == still_asked
    expect college.precedents() == 0
  })
}

test "a professor can't decide their own case by making a precedent of someone else's" {
  action = each("approve", "refuse")
  with_college(college => {
    students = college.admit_classmates()
    [ann, bob, cat, _] = students
    expect appoint(college.registrar, bob.client, "faculty", "MATH").status() == 200
    expect outcome(ann.act(bob.client, action, precedent: scope())) == "403 forbidden"
    expect outcome(ann.act(bob.client, action, version: "x", precedent: scope())) == "403 forbidden"
    expect college.is_untouched(students)

    // He may rule on other years, and on any once his own statement is posted.
    expect ann.act(bob.client, action, precedent: scope(first_year: 2023)).status() == 200
    expect bob.standing() == still_asked
    expect bob.post(college.registrar, drops_questions: true).status() == 201
    expect cat.act(bob.client, action, precedent: scope()).status() == 200
    expect bob.awarded() == "0.00"
  })
}

test "when two professors decide at once, only the one who's heard makes a precedent" {
  with_college(college => {
    [ann, bob, _, _] = college.admit_classmates()
    mia = college.hire("mia", "faculty", "MATH")
    replies = simulate(only: [], () => tasks.map_index(2, i => {
      if i == 0 {
        ann.act(college.math, "approve", precedent: scope())
      } else {
        ann.act(mia, "refuse", precedent: scope())
      }
    }))

    expect replies.map(outcome).sorted() == ["200", "409 wrong_status"]
    (heard, standing) = if replies[0].status() == 200 {
      (0, "approved 4.00")
    } else {
      (1, "refused 0.00")
    }

    expect college.precedents() == 1 and ann.entries() == 1 and ann.standing() == standing
    expect bob.standing() == "{standing} by {replies[heard].text_at("precedent")}"
  })
}

test "whatever fails, a decision and its precedent are both saved or neither is" {
  with_college(college => {
    students = college.admit_classmates()
    [ann, _, cat, dev] = students
    retrying = college.math.with_header("idempotency-key", "k")
    first = simulate(() => ann.act(retrying, "approve", precedent: scope()))
    if first.end is :status(200) or not college.is_untouched(students) {
      expect ann.standing() == "approved 4.00" and college.precedents() == 1
    }

    id = ann.act(retrying, "approve", precedent: scope()).text_at("precedent")
    expect standings(students)
      == ["approved 4.00", "approved 4.00 by {id}", still_asked, still_asked]
    expect college.precedents() == 1 and ann.entries() == 1
    expect college.comes_to_ask_about([cat, dev])
  })
}
