// Reckons what a match would add to the degree, if it replaced the awards that are in its way and
// the others stayed where they are.
//
// A case can have millions of candidates, so what depends only on their old courses (a Loss) or on
// their new one (a Demand) is worked out once.
import ./catalog { Requirement }
import ./combinations { Combination }
import ./credit { Award }
import ./terms { Code, Credits }
import ./transcript { CourseId }

// Awards and requirements are named by their positions.
pub type Gains {
  stakes: List<Stake>,     // by award
  missing: List<Credits>,  // by requirement, and below 0 if it has more than it needs
  spenders: Map<CourseId, Size>,
  demands: Map<Text, Demand>,
}

data Stake { requirement: Size?, credits: Credits }

// What the degree wants of a new course, and any award that it already has.
pub type Demand {
  award: Size? = none,
  requirements: u64 = 0,  // a bit for each that lists it, of at most 50
  room: Credits = 0,      // the most that one of those still wants
}

// Whether it's in an unmet requirement. No match for any other adds anything, since it could only
// put back what it replaced.
pub fn Demand.is_wanted(self) -> Bool { @room > 0 }

// What giving up some awards would take off the degree, and what their requirements would then
// want.
pub type Loss { awards: List<Size>, pub readonly counted: Credits, reopened: List<(Size, Credits)> }

pub inline fn Loss.has_awards(self) -> Bool { not @awards.is_empty() }

pub fn Gains.new(awards: [Award], requirements: [Requirement]) -> Gains {
  var missing = requirements.map(requirement => Credits(requirement.credits))
  var stakes = List<Stake>(), spenders = Map<CourseId, Size>(), demands = Map<Text, Demand>()
  for at, award in awards {
    Combination { institution, courses, target } = award.combination
    requirement = requirements.find_where(each => award.requirement == each.name)
    if requirement is some(home) { missing[home] -= award.credits }
    stakes.push(Stake { requirement, credits: award.credits })
    for code in courses { spenders[CourseId { institution, code }] = at }
    demands[target] = Demand { award: at }
  }

  for at, requirement in requirements {
    for course in requirement.courses {
      edit demand = demands.get_or_insert(course, Demand {})
      demand.requirements |= bit(at)
      demand.room = max(demand.room, missing[at])
    }
  }

  Gains { stakes, missing, spenders, demands }
}

fn bit(requirement: Size) -> u64 { u64(1) << requirement }

pub fn Gains.demand_for(self, target: Str) -> Demand { @demands.get(target) else Demand {} }

// The loss of the awards that have any of these old courses.
pub fn Gains.loss_from(self, institution: Code, courses: [Code]) -> Loss {
  var awards = List<Size>()
  for code in courses {
    if @spenders.get(CourseId { institution, code }) is some(award) { awards.push_unique(award) }
  }

  @loss_of(awards)
}

fn Gains.loss_of(self, take awards: List<Size>) -> Loss {
  var counted: Credits = 0, reopened = List<(Size, Credits)>()
  for award in awards {
    home = @stakes[award].requirement else continue
    if reopened.any(((seen, _)) => seen == home) { continue }
    given_up =
      awards.sum(each => if @stakes[each].requirement == home { @stakes[each].credits } else { 0 })
    room = max(@missing[home] + given_up, 0)
    counted += room - max(@missing[home], 0)
    reopened.push((home, room))
  }

  Loss { awards, counted, reopened }
}

// The degree credits of a match that earns `credits`. It's none if the match would replace an award
// and add nothing, so that it's no candidate for a suggestion.
pub fn Gains.of_combination(self, combination: Combination, credits: Credits) -> Credits? {
  Combination { institution, courses, target } = combination
  @of(@loss_from(institution, courses), @demand_for(target), credits)
}

// The same, for a caller that has worked out its old courses' `loss` and its new one's `demand`.
pub inline fn Gains.of(self, loss: Loss, demand: Demand, credits: Credits) -> Credits? {
  if not loss.has_awards() and demand.award is none { return min(credits, demand.room) }
  gain = @of_replacing(loss, demand, credits)
  if gain > 0 { gain } else { none }
}

fn Gains.of_replacing(self, loss: Loss, demand: Demand, credits: Credits) -> Credits {
  if not demand.is_wanted() { return 0 }
  if demand.award is some(rival) and not loss.awards.has(rival) {
    return @loss_of(loss.awards + [rival]).gain(demand, credits)
  }

  loss.gain(demand, credits)
}

fn Loss.gain(self, demand: Demand, credits: Credits) -> Credits {
  var room = demand.room
  for (requirement, wanted) in @reopened {
    if demand.requirements & bit(requirement) != 0 { room = max(room, wanted) }
  }

  max(min(credits, room) - @counted, 0)
}
