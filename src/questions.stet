// Decides what to ask the departments about the courses that no ruling has placed, and in what
// order.
import json { Json }
import ./catalog { Requirement }
import ./combinations { Combination }
import ./credit { Credit }
import ./rankings { Lead }
import ./shortlists { Group, Shortlists, Source }
import ./state { State }
import ./terms { Credits }
import ./topics { Pool }
import ./transcript { CourseId, Transcript }

// How useful an approval would be, with the weightiest reason first: the credits that it would add
// to an unmet requirement, the percentage of the new course's topics that were covered, and the
// credits that it would earn.
pub data Priority is Json { degree_credits: Credits, coverage: Int, credits: Credits }
pub Priority is Ordered

// `room` is what an unmet requirement still wants of the new course.
fn Priority.of(credits: Credits, coverage: Int, room: Credits) -> Priority {
  Priority { degree_credits: min(credits, room), coverage, credits }
}

// One number that has the same order, and is quicker to compare and smaller to keep.
fn Priority.score(self) -> Int {
  require 0 <= @coverage <= 100 and 0 <= @credits <= 100

  (@degree_credits.units * 101 + @coverage) * 10_001 + @credits.units
}

pub proof fn scores_keep_the_order(a: Priority, b: Priority) {
  require every each in [a, b] { 0 <= each.coverage <= 100 and 0 <= each.credits <= 100 }
  claim (a.score() < b.score()) == (a < b)
}

pub data Question { combination: Combination, priority: Priority }

// What a student still has to spend, and still needs.
pub type Gaps {
  transcript: Transcript,
  so_far: Credit,
  requirements: [Requirement],
  all_courses: Pool,
  free: Pool,
  unused: Set<CourseId>,
  awarded: Set<Text>,
  room: Map<Text, Credits>,  // by new course, the most that a requirement still wants of it
}

pub fn Gaps.new(transcript: Transcript, so_far: Credit, requirements: [Requirement]) -> Gaps {
  unused = Set.of(so_far.unused)
  free = transcript.filter(course => course.earned() > 0 and unused.has(course.id()))

  var room = Map<Text, Credits>()
  for at, requirement in requirements {
    missing = requirement.credits - so_far.requirements[at].counted
    for course in requirement.courses { room[course] = max(room.get(course) else 0, missing) }
  }

  awarded = Set.of(so_far.awards.map(line => Text(line.combination.target)))
  Gaps {
    transcript,
    so_far,
    requirements,
    all_courses: Pool(transcript),
    free: Pool(free),
    unused,
    awarded,
    room,
  }
}

// Whether it could be awarded without giving up another award.
fn Gaps.has_place_for(self, combination: Combination) -> Bool {
  not @awarded.has(combination.target) and combination.courses.all(code => @unused.has(CourseId {
    institution: combination.institution,
    code,
  }))
}

// Ranks any combination in the case.
pub fn Gaps.question(self, state: State, combination: Combination) -> Question {
  course = state.course(combination.target)
  credits = credit.worth(combination, course, @transcript)
  coverage = @all_courses.coverage(combination, course.topics)
  room = if @has_place_for(combination) {
    @room_for(combination.target)
  } else {
    @gain_over_rivals(combination, credits)
  }

  Question { combination, priority: Priority.of(credits, coverage, room) }
}

fn Gaps.room_for(self, target: Str) -> Credits { @room.get(target) else 0 }

// How many more credits would count toward the degree if it replaced the awards that are in its
// way, and the others stayed where they are.
fn Gaps.gain_over_rivals(self, combination: Combination, credits: Credits) -> Credits {
  kept = @so_far.awards.filter(line => not line.combination.competes_with(combination))
  var lost: Credits = 0, room: Credits = 0
  for at, requirement in @requirements {
    counted = credit.progress(requirement, kept).counted
    lost += @so_far.requirements[at].counted - counted
    if requirement.courses.has(combination.target) {
      room = max(room, requirement.credits - counted)
    }
  }

  max(min(credits, room) - lost, 0)
}

// Returns new questions, most useful first. They come from topic lists, and from `near_misses`,
// which a precedent accepts for other years or grades. `known` is what's already in the case.
pub fn Gaps.suggestions(
  self,
  state: State,
  near_misses: Set<Combination>,
  known: [Combination],
) -> List<Question> {
  open_misses = near_misses.filter(combination => @has_place_for(combination))
  var related = Set.of(open_misses.map(combination => Text(combination.target)))
  for topic in @free.topics() {
    for row in state.catalog.all_with_key(it => it.topic, topic) { related.add(row.key()) }
  }

  targets = related.difference(@awarded).keys().sorted()
  sources = @free.courses.map(each => Source { institution: each.institution, code: each.code })
  var lists = Shortlists(targets, sources, known)
  @add_topic_matches(edit lists, state, targets)
  for combination in open_misses {
    score = @question(state, combination).priority.score()
    target = targets.partition_point(code => code < combination.target)
    lists.add(Group.of(combination), [Lead { score, target }])
  }

  lists.choose().map(chosen => {
    Group { institution, courses } = chosen.group
    @question(state, Combination { institution, courses, target: targets[chosen.lead.target] })
  })
}

// Adds the candidates of each free course, and of each pair of them from one institution.
fn Gaps.add_topic_matches(self, edit lists: Shortlists, state: State, targets: [Text]) {
  comparison = @free.compare(targets.map(target => state.course(target)))
  rooms = targets.map(target => @room_for(target))
  var leads = List<Lead>()
  for second, later in @free.courses {
    for first, earlier in @free.courses[..=second] {
      if earlier.institution != later.institution { continue }
      leads.clear()
      comparison.each_proposal(first, second, (target, credits, coverage) => {
        leads.push(Lead { score: Priority.of(credits, coverage, rooms[target]).score(), target })
      })

      courses = Set.of([earlier.code, later.code]).keys().sorted()
      lists.add(Group { institution: later.institution, courses }, leads)
    }
  }
}
