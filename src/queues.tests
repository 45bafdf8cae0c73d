import random
import ./cases { Case }
import ./catalog { Course, Program }
import ./combinations { Combination }
import ./entries { Subject }
import ./samples { combination, old_course }
import ./transcript { Transcript }

test "questions that an earlier release saved are worked out again" {
  var state = State(), tx = saved_state.fake_tx("rita", Moment.epoch())
  state.catalog.put("T", Course { title: "New", department: "ANY", credits: 4, topics: ["a"] })
  state.programs.put("BSC", Program { title: "Science", requirements: [] })
  transcript: Transcript = [old_course("C1", topics: "a"), old_course("C1L", 1, topics: "a")]
  state.posts.put("rita", :registrar)
  state.put_case(tx, "ann", Case { program: "BSC", transcript })
  lecture_alone = Match { combination: combination("C1", "T"), department: "ANY", status: :asked }
  update(edit state, "ann", [lecture_alone], Map())
  state.queues_edition = each(0, 2)
  expect state.queues_edition != edition

  adopt_edition(edit state, tx)
  for student in state.stale.all().keys() { refresh(edit state, edit tx, student) }
  first = state.waiting.get(("ann", 0))?.read(private_rows.read_as("ANY"))
  expect first?.subject == :combination(combination("C1 C1L", "T"))
    and state.queues_edition == edition
}

const students: List<Text> = ["ann", "bo", "cy"]

// There are few priorities, so that most of them tie.
fn draw_matches(edit rng: random.Rng, department: Code) -> List<Match> {
  var matches = List<Match>()
  for institution in ["CITY", "STATE"] {
    for (courses, target) in [("M1", "A"), ("M1", "B"), ("M1 M2", "A"), ("M1-M2", "A")] {
      if rng.below(3) == 0 { continue }
      status = [Status.asked, :asked, :needs_syllabus, :appealed, :approved][rng.below(5)]
      priority = Priority { degree_credits: 3, coverage: [50, 50, 100][rng.below(3)], credits: 3 }
      matches.push(Match {
        combination: Combination { ..combination(courses, "{department}-{target}"), institution },
        department,
        status,
        priority: if status.is_open { priority } else { none },
      })
    }
  }

  matches
}

// Has MATH's matches in any order, among others that are drawn.
fn save_among_others(edit state: State, edit rng: random.Rng, student: Str, math: [Match]) {
  var matches = math + draw_matches(edit rng, "ART"), withheld = Withholdings()
  rng.shuffle(edit matches)
  for _ in 0..4 {
    withheld[old_course("M{rng.below(3)}").id()] = if rng.below(4) == 0 {
      :withheld
    } else {
      :appealed
    }
  }

  update(edit state, student, matches, withheld)
}

// One page of a department's queue, or of the appeals, as a dean reads it.
fn page_of(state: State, name: Str, from: Str, limit: Int) -> Page<Listed> {
  var staffed = copy state
  staffed.posts.put("dora", :dean)
  dean = access.writer_for(staffed, saved_state.fake_tx("dora", Moment.epoch()))
  desk = if name == access.deans { dean.deans_desk() } else { dean.department_desk(name) }
  list(staffed, desk, Wanted { from, limit })
}

fn rows_of(page: Page<Listed>) -> List<Text> { page.items.map(item => json.encode(item)) }

test "what waits unchanged is on exactly one page, whatever happens between them" (seed: u64) {
  var rng = random.new(seed), state = State()
  name = if rng.below(2) == 0 { "MATH" } else { access.deans }
  for student in students {
    save_among_others(edit state, edit rng, student, draw_matches(edit rng, "MATH"))
  }

  var unchanged = rows_of(page_of(state, name, "", 200)), shown = List<Text>(), from = ""
  loop {
    page = page_of(state, name, from, 1 + rng.below(4))
    shown.append(rows_of(page))
    from = page.next else break
    save_among_others(edit state, edit rng, students[rng.below(3)], draw_matches(edit rng, "MATH"))
    waiting = rows_of(page_of(state, name, "", 200))
    unchanged.retain(row => waiting.has(row))
  }

  for row in unchanged { expect shown.count(each => each == row) == 1 }
}

test "a department's pages depend on nothing but its own questions" (seed: u64) {
  var rng = random.new(seed), one = State(), other = State()
  for student in students {
    math = draw_matches(edit rng, "MATH")
    save_among_others(edit one, edit rng, student, math)
    save_among_others(edit other, edit rng, student, math.filter(each => each.status.is_open))
  }

  var from = ""
  loop {
    limit = 1 + rng.below(4)
    page = page_of(one, "MATH", from, limit)
    expect json.encode(page) == json.encode(page_of(other, "MATH", from, limit))
    from = page.next else break
  }
}

test "ties go by student and then by subject, and appeals about a course come last" {
  var state = State()
  ordered = [
    combination("M1", "A"),
    combination("M1", "B"),
    combination("M1 M2", "A"),
    combination("M1-M2", "A"),
  ]
  matches = ordered.reversed()
    .map(combination => Match { combination, department: "MATH", status: :appealed })
  withheld =
    Map.of_pairs(["M2", "A1"].map(code => (old_course(code).id(), withholdings.Status.appealed)))
  for student in ["bo", "ann"] { update(edit state, student, matches, withheld) }

  subjects = ordered.map(combination => Subject.combination(combination))
    + ["A1", "M2"].map(code => Subject.course(old_course(code).id()))
  expected = ["ann", "bo"].flat_map(student => subjects.map(subject => {
    Listed { student, subject: subject.fields(), status: :appealed, priority: none }
  }))

  expect json.encode(page_of(state, access.deans, "", 200).items) == json.encode(expected)
}

test "a cursor from another queue, or one that was made up, shows only the reader's own rows" {
  var rng = random.new(1), state = State()
  for student in students {
    save_among_others(edit state, edit rng, student, draw_matches(edit rng, "MATH"))
  }

  all = rows_of(page_of(state, "MATH", "", 200))
  others = page_of(state, "ART", "", 3).next else panic("ART has more than three questions")
  for bad in [others, "x", "W10", "é"] { expect rows_of(page_of(state, "MATH", bad, 200)) == all }

  for (rank, expected) in [(Int.min_value(), all), (Int.max_value(), List<Text>())] {
    far = Turn { rank: (rank, 0, 0, 0), student: "\u{0}".repeat(40_000), subject: (0, "", "", "") }
    expect rows_of(page_of(state, "MATH", far.cursor("MATH"), 200)) == expected
  }
}
