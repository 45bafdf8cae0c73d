// The registrar opens a case from a student's transcript.
import server/scenarios
import ./helpers {
  SentCourse, Student, changed, old_course, only_m1, outcome, sign_up, student, with_college,
}

with scenarios

test "the registrar enters a transcript, which other students can't see" {
  with_college(college => {
    ann = college.admit("ann", [old_course("M1", grade: "B+")])
    expect ann.case().text_at("transcript.0.grade") == "B+"
    expect college.dean.get(ann.path).status() == 200
    expect college.dean.get("/cases").int_at("items.size") == 1
    expect sign_up("bo").get(ann.path).status() == 404 and ann.client.get("/cases").status() == 403

    better = [old_course("M1", grade: "A")]
    expect ann.send_transcript(ann.client, better).status() == 403
    expect student(college.registrar).send_transcript(college.registrar, better).status() == 403
    college.correct(ann, better)
    expect ann.case().text_at("transcript.0.grade") == "A"
  })
}

test "a transcript that makes no sense is refused" {
  with_college(college => {
    (rita, ann) = (college.registrar, student(sign_up("ann")))
    bad_transcripts: List<List<SentCourse>> = [
      [],
      [old_course("M1"), old_course("M1", year: 2025)],
      [old_course("m1")],
      [old_course("M1", year: 2028)],
      [old_course("M1", grade: "E")],
    ]

    for bad in bad_transcripts { expect ann.send_transcript(rita, bad).status() == 400 }
    expect ann.send_transcript(rita, [old_course("M1")], program: "BA").status() == 400

    nobody = Student { ..ann, path: "/cases/nobody" }
    expect nobody.send_transcript(rita, [old_course("M1")]).status() == 404
  })
}

test "an unknown program is reported before a future year" {
  with_college(college => {
    (rita, ann) = (college.registrar, college.admit_with_only_m1())
    early = changed(only_m1(), "M1", m1 => m1.year = 9999)
    expect outcome(ann.send_transcript(rita, early)) == "400 future_year"
    expect outcome(ann.send_transcript(rita, early, program: "NONE")) == "400 unknown_program"
  })
}

test "a transcript has at most 100 courses" {
  with_college(college => {
    ann = college.admit_with_only_m1()
    for (count, status) in [(101, 400), (100, 200)] {
      courses = List.filled_by(count, n => old_course("C{n}"))
      expect ann.send_transcript(college.registrar, courses).status() == status
    }
  })
}
