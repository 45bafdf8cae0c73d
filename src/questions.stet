// Decides what to ask the departments about the courses that no ruling has placed, and in what
// order.
import json { Json }
import ./catalog { Requirement }
import ./combinations { Combination }
import ./credit { Credit, Unused }
import ./state { State }
import ./terms { Credits }
import ./topics { Pool, Proposal }
import ./transcript { Transcript }

// How many suggestions one old course can be part of at a time.
const most_suggestions = 3

// How useful an approval would be, with the weightiest reason first: the credits that it would add
// to an unmet requirement, the percentage of the new course's topics that were covered, and the
// credits that it would earn.
pub data Priority is Json { degree_credits: Credits, coverage: Int, credits: Credits }
pub Priority is Ordered

pub data Question { combination: Combination, priority: Priority }

// What a student still has to spend, and still needs.
pub type Gaps {
  transcript: Transcript,
  free: Pool,
  unused: Set<Unused>,
  awarded: Set<Text>,
  room: Map<Text, Credits>,  // by new course, the most that a requirement still wants of it
}

pub fn Gaps.new(transcript: Transcript, so_far: Credit, requirements: [Requirement]) -> Gaps {
  unused = Set.of(so_far.unused)
  free = transcript.filter(course => {
    course.earned() > 0
      and unused.has(Unused { institution: course.institution, code: course.code })
  })

  var room = Map<Text, Credits>()
  for at, requirement in requirements {
    missing = requirement.credits - so_far.requirements[at].counted
    for course in requirement.courses { room[course] = max(room.get(course) else 0, missing) }
  }

  awarded = Set.of(so_far.awards.map(line => Text(line.combination.target)))
  Gaps { transcript, free: Pool(free), unused, awarded, room }
}

// Whether it could be awarded without giving up another award.
fn Gaps.has_place_for(self, combination: Combination) -> Bool {
  not @awarded.has(combination.target) and combination.courses.all(code => @unused.has(Unused {
    institution: combination.institution,
    code,
  }))
}

// Ranks any combination in the case. Only the topics of courses that are still free count.
pub fn Gaps.question(self, state: State, combination: Combination) -> Question {
  coverage = @free.coverage(combination, state.course(combination.target).topics)
  @rank(state, Proposal { combination, coverage })
}

fn Gaps.rank(self, state: State, proposal: Proposal) -> Question {
  Proposal { combination, coverage } = proposal
  credits = credit.worth(combination, state.course(combination.target), @transcript)
  room = if @has_place_for(combination) { @room.get(combination.target) else 0 } else { 0 }
  Question {
    combination,
    priority: Priority { degree_credits: min(credits, room), coverage, credits },
  }
}

// Returns new questions, most useful first. They come from topic lists, and from `near_misses`,
// which a precedent accepts for other years or grades. `is_known` says what's already in the case.
pub fn Gaps.suggestions(
  self,
  state: State,
  near_misses: Set<Combination>,
  is_known: fn(Combination) -> Bool,
) -> List<Question> {
  var candidates = near_misses
    .filter(combination => @has_place_for(combination) and not is_known(combination))
    .map(combination => @question(state, combination))

  var targets = Set<Text>()
  for topic in @free.topics() {
    for row in state.catalog.all_with_key(it => it.topic, topic) { targets.add(row.key()) }
  }

  for target in targets {
    if @awarded.has(target) { continue }
    proposals = @free.proposals(target, state.course(target), combination => {
      is_known(combination) or near_misses.has(combination)
    })

    for proposal in proposals { candidates.push(@rank(state, proposal)) }
  }

  candidates.sort_with((a, b) => (a.priority, b.combination) > (b.priority, a.combination))
  within_quota(candidates)
}

fn within_quota(candidates: [Question]) -> List<Question> {
  var asked = List<Question>(), counts = Map<(Text, Text), Int>()
  for question in candidates {
    Combination { institution, courses, .. } = question.combination
    if courses.any(code => counts.get((institution, code)) == most_suggestions) { continue }
    for code in courses { counts.increment((institution, code)) }
    asked.push(question)
  }

  asked
}
