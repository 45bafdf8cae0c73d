// A case's version, and the decisions that name one.
import random
import tasks
import server/scenarios
import ./helpers {
  College, Student, changed, make_precedent, outcome, restart, retire, ruling, three_courses,
  with_college,
}

with scenarios

test "a correction's reply has the version that the registrar would read" {
  with_college(college => {
    ann = college.admit_with_one_question()
    rita = college.registrar
    first = ann.version(rita)
    second = ann.send_transcript(rita, changed(three_courses(), "M1", m1 => m1.grade = "A"))
      .text_at("version")
    expect second != first and second == ann.version(rita)
    expect ann.send_transcript(rita, three_courses()).text_at("version") == first
  })
}

test "an approval of a grade that has since been corrected isn't saved" {
  with_college(college => {
    ann = college.admit_with_one_question()
    seen = ann.version(college.math)
    college.correct(ann, changed(three_courses(), "M1", m1 => m1.grade = "D-"))
    expect outcome(ann.act(college.math, "approve", version: seen)) == "409 case_changed"
    expect ann.entries() == 0 and ann.awarded() == "0.00"

    expect ann.act(college.math, "approve", version: ann.version(college.math)).status() == 200
    expect ann.awarded() == "3.00"
  })
}

test "a version outlasts a restart, and a change that its reader can't see" {
  with_college(college => {
    ann = college.admit_with_one_question()
    (his, hers) = (ann.version(college.math), ann.version(ann.client))
    college.correct(ann, changed(three_courses(), "H1", h1 => h1.title = "History"))
    restart()
    expect ann.version(ann.client) != hers and ann.version(college.math) == his

    retrying = college.math.with_header("idempotency-key", "k")
    for _ in 0..2 {
      expect ann.act(retrying, "approve", version: his).status() == 200
    }

    expect outcome(ann.act(college.math, "approve", version: his)) == "409 case_changed"
    expect outcome(ann.act(college.math, "approve")) == "409 wrong_status"
  })
}

test "a statement isn't posted on the strength of a precedent that has since been retired" {
  with_college(college => {
    ann = college.admit_with_one_question()
    rita = college.registrar
    id = make_precedent(college.math, ruling("M1", "CALC", last_year: 2026))
    seen = rita.get(ann.path)
    version = seen.text_at("version")
    expect seen.json_at("credit.awarded") == "3.00"
    expect retire(college.math, id).status() == 200
    for drops in [false, true] {
      expect outcome(ann.post(rita, drops, version: version)) == "409 case_changed"
    }

    expect ann.case().text_at("stage") == "open"

    posted = ann.post(rita, drops_questions: true)
    expect posted.status() == 201 and posted.json_at("credit.awarded") == "0.00"
    expect outcome(ann.post(rita, version: version)) == "409 posted"
  })
}

test "a version is checked after access and posting, and before what the case allows" {
  with_college(college => {
    ann = college.admit_with_one_question()
    (rita, dean) = (college.registrar, college.dean)
    expect outcome(ann.act(college.art, "approve", version: "old")) == "404 not_found"
    expect outcome(ann.act(dean, "approve", version: "old")) == "403 forbidden"
    expect outcome(ann.post(dean, version: "old")) == "403 forbidden"

    expect outcome(ann.act(rita, "refer", "H1", version: "")) == "409 case_changed"
    expect outcome(ann.act(rita, "refer", "H1", version: ann.version(rita))) == "400 not_passed"
    expect outcome(ann.post(rita, version: ann.version(rita))) == "409 questions_open"
    expect outcome(ann.act(college.math, "refuse", version: ann.version(rita)))
      == "409 case_changed"
    expect ann.act(college.math, "refuse", version: ann.version(college.math)).status() == 200
    expect ann.act(ann.client, "appeal", version: ann.version(ann.client)).status() == 200
    expect outcome(ann.post(rita, version: "old")) == "409 case_changed"
    expect outcome(ann.post(rita, version: ann.version(rita))) == "409 appeal_pending"

    expect ann.act(dean, "grant", version: ann.version(dean)).status() == 200
    expect ann.post(rita, version: ann.version(rita)).status() == 201
    expect outcome(ann.act(college.math, "revoke", version: "old")) == "409 posted"
  })
}

test "a decision that races a change is saved only against what its sender read" {
  with_college(college => {
    ann = college.admit_with_one_question()
    rita = college.registrar
    expect ann.act(college.math, "approve").status() == 200
    (his, hers) = (ann.version(college.math), ann.version(rita))
    outcomes = simulate(only: [], () => tasks.map_index(3, i => match i {
      0 => outcome(ann.act(college.math, "revoke", version: his))
      1 => outcome(ann.post(rita, drops_questions: true, version: hers))
      else =>
        outcome(ann.send_transcript(rita, changed(three_courses(), "M1", m1 => m1.grade = "D-")))
    }))

    // Whichever comes first stops the others, except that a correction can follow a ruling.
    expect [
      "200, 409 case_changed, 200",
      "409 posted, 201, 409 posted",
      "409 case_changed, 409 case_changed, 200",
    ].has(outcomes.join(", "))

    expect ann.awarded() == if outcomes[1] == "201" { "3.00" } else { "0.00" }
  })
}

// Makes a change that may or may not affect what someone is shown of Ann's case, or may be refused.
fn College.disturb(self, ann: Student, edit rng: random.Rng) {
  (teacher, department, target, topic) = if rng.below(2) == 0 {
    (@math, "MATH", "CALC", "limits")
  } else {
    (@art, "ART", "DRAW", "line")
  }

  courses = ["M1", "A1", "A1 M1"][rng.below(3)]
  match rng.below(8) {
    0 => {
      _ = ann.act(ann.client, ["refer", "appeal"][rng.below(2)], courses, target)
    }
    1 | 2 => {
      _ = ann.act(teacher, ["approve", "refuse", "revoke"][rng.below(3)], courses, target)
    }
    3 => { _ = make_precedent(teacher, ruling(courses, target)) }
    4 => {
      _ = make_precedent(teacher, ruling(courses, target, first_year: 2000, last_year: 2001))
    }
    5 => {
      (grade, code) = (["A", "B"][rng.below(2)], ["M1", "A1", "H1"][rng.below(3)])
      regraded = changed(three_courses(), "M1", m1 => m1.grade = grade)
      @correct(ann, changed(regraded, code, course => course.title = "Other"))
    }
    6 => @offer(target, 2 + rng.below(3), topic, department)
    else => restart()
  }
}

test "two replies have the same version exactly when the rest of them is the same" {
  var rng = random.new(each(1, 2, 3))
  with_college(college => {
    ann = college.admit_with_one_question()
    var (rests, versions) = (Map<Text, Text>(), Map<Text, Text>())
    for _ in 0..30 {
      for reader in [ann.client, college.math, college.art] {
        case = reader.get(ann.path)
        if case.status() == 404 { continue }
        version = case.text_at("version")
        rest = case.body.replace(version, "")
        expect rests.get_or_insert("{reader.name} {version}", rest) == rest
        expect versions.get_or_insert("{reader.name} {rest}", version) == version
      }

      college.disturb(ann, edit rng)
    }

    expect versions.size > 10
  })
}
