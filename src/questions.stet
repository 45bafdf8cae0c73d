// Decides what to ask the departments about a student's courses, and in what order.
import json { Json }
import ./catalog { Requirement }
import ./combinations { Combination }
import ./credit { Credit }
import ./gains { Gains }
import ./rankings { Lead }
import ./shortlists { Group, Shortlists }
import ./state { State }
import ./terms { Credits }
import ./topics { Pool }
import ./transcript { Transcript }

// How useful an approval would be, with the weightiest reason first: the credits that it would add
// to an unmet requirement, the percentage of the new course's topics that were covered, and the
// credits that it would earn.
pub data Priority is Json { degree_credits: Credits, coverage: Int, credits: Credits }
pub Priority is Ordered

// One number that has the same order, and is quicker to compare and smaller to keep.
inline fn Priority.score(self) -> Int {
  require 0 <= @coverage <= 100 and 0 <= @credits <= 100

  (@degree_credits.units * 101 + @coverage) * 10_001 + @credits.units
}

pub proof fn scores_keep_the_order(a: Priority, b: Priority) {
  require every each in [a, b] { 0 <= each.coverage <= 100 and 0 <= each.credits <= 100 }
  claim (a.score() < b.score()) == (a < b)
}

pub data Question { combination: Combination, priority: Priority }

// What a student has to offer, and still needs.
pub type Gaps { transcript: Transcript, passed: Pool, unspent_topics: Set<Text>, gains: Gains }

pub fn Gaps.new(transcript: Transcript, so_far: Credit, requirements: [Requirement]) -> Gaps {
  passed = transcript.filter(course => course.earned() > 0)
  unused = Set.of(so_far.unused)
  var unspent_topics = Set<Text>()
  for course in passed {
    if unused.has(course.id()) { unspent_topics.add_all(topics.keys(course.topics)) }
  }

  Gaps {
    transcript,
    passed: Pool(passed),
    unspent_topics,
    gains: Gains(so_far.awards, requirements),
  }
}

// Ranks any combination in the case, even one that's no candidate, which adds nothing to the
// degree.
pub fn Gaps.question(self, state: State, combination: Combination) -> Question {
  course = state.course(combination.target)
  credits = credit.worth(combination, course, @transcript)
  degree_credits = @gains.of_combination(combination, credits) else 0
  coverage = @passed.coverage(combination, course.topics)
  Question { combination, priority: Priority { degree_credits, coverage, credits } }
}

// Returns new questions, most useful first. They come from topic lists, and from `near_misses`,
// which a precedent accepts for other years or grades. `known` is what's already in the case.
pub fn Gaps.suggestions(
  self,
  state: State,
  near_misses: Set<Combination>,
  known: [Combination],
) -> List<Question> {
  open_misses = near_misses.filter(combination => {
    credits = credit.worth(combination, state.course(combination.target), @transcript)
    @gains.of_combination(combination, credits) is not none
  })

  var related = Set.of(open_misses.map(combination => Text(combination.target)))
  for topic in @passed.topics() {
    is_unspent = @unspent_topics.has(topic)
    state.catalog.scan_ids_by(it => it.topic, topic, code => {
      if is_unspent or @gains.demand_for(code).is_wanted() { related.add(code) }
    })
  }

  targets = related.keys().sorted()
  var lists = Shortlists(targets, @passed.courses.map(course => course.id()), known)
  @add_topic_matches(edit lists, state, targets)
  for combination in open_misses {
    score = @question(state, combination).priority.score()
    position = targets.partition_point(code => code < combination.target)
    lists.add(Group.of(combination), [Lead { score, position }])
  }

  lists.choose().map(chosen => {
    Group { institution, courses } = chosen.group
    @question(state, Combination { institution, courses, target: targets[chosen.lead.position] })
  })
}

// Adds the candidates of each passed course, and of each pair of them from one institution.
fn Gaps.add_topic_matches(self, edit lists: Shortlists, state: State, targets: [Text]) {
  comparison = @passed.compare(targets.map(code => state.course(code)))
  demands = targets.map(code => @gains.demand_for(code))
  all = List.filled_by(targets.size, at => Size(at))
  wanted = all.filter(at => demands[at].is_wanted())
  var leads = List<Lead>()
  for selection in @passed.selections() {
    positions = selection.positions()
    institution = @passed.courses[positions[0]].institution
    courses = positions.map(at => @passed.courses[at].code).sorted()
    loss = @gains.loss_from(institution, courses)

    // Spent courses can add nothing if the degree would lose all that they earned.
    if loss.counted >= positions.sum(at => @passed.courses[at].earned()) { continue }

    leads.clear()
    among = if loss.has_awards() { wanted } else { all }
    comparison.each_proposal(selection, among, (position, credits, coverage) => {
      degree_credits = @gains.of(loss, demands[position], credits) else return
      leads.push(Lead { score: Priority { degree_credits, coverage, credits }.score(), position })
    })

    lists.add(Group { institution, courses }, leads)
  }
}
