// The actions by which a match is referred and decided.
import random
import tasks
import server/scenarios { becomes_true }
import ./helpers {
  appoint, fields, first_half, make_precedent, old_course, outcome, pages, ruling, with_college,
}

with scenarios

test "faculty ask for a syllabus, read it and approve" {
  with_college(college => {
    ann = college.admit("ann", [old_course("M1", first_half)])
    expect ann.act(ann.client, "send_syllabus").status() == 409
    expect ann.act(college.math, "request_syllabus").status() == 200
    expect ann.matches() == ["M1 CALC needs_syllabus"]

    expect ann.act(ann.client, "send_syllabus", note: " ").status() == 400
    expect ann.act(ann.client, "send_syllabus", note: "Week 1: limits").status() == 200
    expect college.math.get("{ann.path}/history").text_at("items.1.note") == "Week 1: limits"
    expect ann.act(college.math, "approve").status() == 200 and ann.awarded() == "3.00"

    expect ann.act(college.math, "refuse").status() == 409
    expect ann.act(college.math, "revoke").status() == 200 and ann.awarded() == "0.00"
  })
}

test "only the department rules, and nobody rules on their own case" {
  with_college(college => {
    ann = college.admit("ann", [old_course("M1", first_half)])
    expect college.english.get(ann.path).status() == 404
    expect ann.act(ann.client, "refer", target: "WRIT").status() == 200
    expect college.english.get(ann.path).status() == 200

    for outsider in [ann.client, college.english, college.dean, college.registrar] {
      expect ann.act(outsider, "approve").status() == 403
      expect ann.act(outsider, "set_aside").status() == 403
    }

    expect appoint(college.registrar, ann.client, "faculty", "MATH").status() == 200
    expect ann.act(ann.client, "approve").status() == 403
    expect appoint(college.registrar, college.math, "student").status() == 200
    expect ann.act(college.math, "approve").status() == 404
  })
}

test "a student refers courses that they passed, up to a quota" {
  with_college(college => {
    codes = List.filled_by(21, n => "C{n}")
    ann = college.admit("ann", codes.map(code => old_course(code)) + [old_course("X", grade: "F")])
    for bad in ["X", "C1 X", "C1 NONE"] { expect ann.act(ann.client, "refer", bad).status() == 400 }
    expect ann.act(ann.client, "refer", "C1", "NONE").status() == 400

    var statuses = List<Int>()
    for i, first in codes {
      for second in codes[..i] {
        statuses.push(ann.act(ann.client, "refer", "{first} {second}").status())
      }
    }

    expect statuses == List.filled(200, 200) + List.filled(10, 409)

    expect outcome(ann.act(ann.client, "refer", "C0", version: "old")) == "409 case_changed"
  })
}

test "when two professors rule at once, only one is heard" {
  with_college(college => {
    mia = college.hire("mia", "faculty", "MATH")
    ann = college.admit("ann", [old_course("M1", first_half)])
    statuses = simulate(only: [], () => tasks.map_index(2, i => {
      if i == 0 {
        ann.act(college.math, "approve").status()
      } else {
        ann.act(mia, "refuse").status()
      }
    }))

    expect statuses.sorted() == [200, 409] and ann.entries() == 1
    expect ann.awarded() == if statuses[0] == 200 { "3.00" } else { "0.00" }
  })
}

// This runs many times, each with a different crash, power loss or disk fault.
test "whatever fails, an acknowledged ruling is kept, and a retry doesn't repeat it" {
  with_college(college => {
    ann = college.admit("ann", [old_course("M1", first_half), old_course("W1", "essays")])
    math = college.math.with_header("idempotency-key", "k")
    english = college.english.with_header("idempotency-key", "k")
    (approved, _) = simulate(() => {
      (ann.act(math, "approve", note: none), english.post("/precedents", ruling("W1", "WRIT")))
    })

    if approved.end is :status(200) { expect ann.matches().has("M1 CALC approved") }

    expect ann.act(math, "approve", note: none).status() == 200
    _ = make_precedent(english, ruling("W1", "WRIT"))
    expect ann.awarded() == "6.00" and ann.entries() == 1 and college.precedents() == 1
    expect becomes_true(5m, () => college.queue().is_empty() and college.queue("ENGL").is_empty())
  })
}

test "an unknown course is reported before an old version, and before a posted statement" {
  with_college(college => {
    ann = college.admit_with_only_m1()
    outdated = ann.act(ann.client, "refer", target: "NONE", version: "old")
    expect outcome(outdated) == "400 unknown_course"

    expect ann.post(college.registrar, drops_questions: true).status() == 201
    expect outcome(ann.act(ann.client, "refer", target: "NONE")) == "400 unknown_course"
    expect outcome(ann.act(ann.client, "refer")) == "409 posted"
  })
}

test "a referral has at most four courses, and a note of at most 20,000 characters" {
  with_college(college => {
    ann = college.admit_with_only_m1()
    college.correct(ann, List.filled_by(100, n => old_course("C{n}")))
    expect ann.act(ann.client, "refer", "C0 C1 C2 C3 C4").status() == 400
    for (length, status) in [(20_001, 400), (20_000, 200)] {
      referral = ann.act(ann.client, "refer", "C0 C1 C2 C3", note: "é".repeat(length))
      expect referral.status() == status
    }
  })
}

// It's drawn at random, so that the store can't compress it.
fn long_note(edit rng: random.Rng) -> Text {
  alphabet = "abcdefghijklmnopqrstuvwxyzABCDEFGHIJKLMNOPQRSTUVWXYZ0123456789"
  var note = ""
  for _ in 0..20_000 { note.push(alphabet[rng.below(alphabet.size)]) }
  note
}

test "a history of long notes comes in shorter pages, which have each entry once and in order" {
  set_time_limit(120s)
  with_college(college => {
    ann = college.admit_with_only_m1()
    var rng = random.new(1), notes = List<Text>()
    for _ in 0..40 {
      for (member, action) in [(college.math, "request_syllabus"), (ann.client, "send_syllabus")] {
        note = long_note(edit rng)
        expect ann.act(member, action, note: note).status() == 200
        notes.push(note)
      }
    }

    for reader in [ann.client, college.math] {
      history = pages(reader, "{ann.path}/history", limit: 200)
      expect history.size > 1 and history[0].int_at("items.size") < 80
      expect history.flat_map(page => fields(page, "items", "note")) == notes
    }
  })
}
