// Chooses among a student's accepted combinations, which may compete for the same old course, the
// same new course or the same requirement.
//
// The search decides one offer at a time. Two partial plans that leave the same possibilities for
// the offers to come are merged, keeping the better one, so offers that have nothing to do with
// each other don't multiply the work.
part fit_trades

import random
import ./catalog { Requirement }
import ./terms { Code, Credits }

// An accepted combination: the old courses' places in the transcript, and what they would earn.
// `low_credits` is how much of that would come from grades that are too low for elective credit.
pub data Offer { places: List<Size>, target: Code, credits: Credits, low_credits: Credits }

// An offer to take, and the one requirement that it counts toward, if any. Both are positions.
pub data Pick { offer: Size, requirement: Size? }

// `is_best` is false if the search had to drop some partial plans, so a better fit may exist.
pub data Fit { picks: List<Pick>, is_best: Bool }

// About how many partial plans a search may try. The problem is NP-hard, so it needs a limit.
const usual_effort = 100_000

// Returns the picks that count the most credits toward requirements, and of those, the ones that
// award the most credits, then spend the most low credits, and then use the fewest old courses. No
// two share an old or a new course.
pub fn choose(offers: [Offer], requirements: [Requirement], effort: Int = usual_effort) -> Fit {
  by_offer = items_for(offers, requirements)
  items = by_offer.sorted_by(item => (item.requirements, -item.credits))
  (fit, score) = search(rivals_together(items), requirements, effort)
  if fit.is_best { return fit }

  // A search that drops plans favors the offers that it meets first, which may waste old courses.
  // So try again with those first that count toward the degree and earn most for each old course.
  thrifty = items.sorted_by(item => {
    (item.requirements.is_empty(), -F64(item.credits.units) / F64(item.course_count))
  })

  (other_fit, other_score) = search(thrifty, requirements, effort)
  if other_fit.is_best { return other_fit }

  better = if other_score >= score { other_fit } else { fit }
  Fit { picks: improve(better.picks, by_offer, requirements, effort), is_best: false }
}

fn search(take items: List<Item>, requirements: [Requirement], effort: Int) -> (Fit, Score) {
  mark_contested(edit items)
  var supply = List<Credits>.filled(requirements.size, 0)  // what the items to come could add
  for item in items {
    for requirement in item.requirements { supply[requirement] += item.credits }
  }

  room = List.filled_by(requirements.size, at => min(requirements[at].credits, supply[at]))
  var plans: List<(Outlook, Partial)> = [(Outlook { taken: [], room }, Partial {})]
  var trail = List<Link>(), is_best = true
  var effort_left = effort, moves_left = items.sum(item => item.most_moves())
  for item in items {
    width = max(effort_left / moves_left, 1)
    if plans.size > width {
      plans.sort_with((a, b) => a.1.score > b.1.score)
      plans.truncate(width)
      is_best = false
    }

    effort_left -= plans.size * item.most_moves()
    moves_left -= item.most_moves()
    for requirement in item.requirements { supply[requirement] -= item.credits }
    plans = item.advance(plans, supply, edit trail)
  }

  [(_, best)] = plans else panic("plans that have no offers left are merged into one")
  var picks = List<Pick>(), link = best.last_link
  while link is some(at) {
    picks.push(trail[at].pick)
    link = trail[at].previous
  }

  (Fit { picks: picks.sorted_by(pick => pick.offer), is_best }, best.score)
}

// What only one pick can have.
type Resource = old_course(Size) | new_course(Text)

// All that a partial plan means for the offers to come: the resources that it took and they want,
// in order, and the room that they could still fill in each requirement.
data Outlook { taken: List<Size>, room: List<Credits> }

data Score {
  counted: Credits = 0,
  awarded: Credits = 0,
  low_credits: Credits = 0,
  minus_courses_used: Int = 0,
}

Score is Ordered

// Plans share their earlier picks, which are linked from last to first.
data Link { pick: Pick, previous: Size? }
data Partial { score: Score = Score {}, last_link: Size? = none }

// An offer as the search sees it. Resources are numbered here, and `contested` are those of
// its own that a later item also needs.
data Item {
  offer: Size,
  credits: Credits,
  low_credits: Credits,
  course_count: Size,
  requirements: List<Size>,
  needs: List<Size>,
  contested: List<Size>,
}

fn Item.most_moves(self) -> Int { max(@requirements.size, 1) + 1 }

// Extends each plan in each way that might be best. `supply` is what the later items could add.
fn Item.advance(
  self,
  plans: [(Outlook, Partial)],
  supply: [Credits],
  edit trail: List<Link>,
) -> List<(Outlook, Partial)> {
  var next = Map<Outlook, Partial>()
  for (outlook, partial) in plans {
    is_free = not @needs.any(need => outlook.taken.has(need))
    var passed = copy outlook
    passed.taken.retain(held => not @needs.has(held) or @contested.has(held))
    for at in @requirements { passed.room[at] = min(passed.room[at], supply[at]) }

    // It never pays to pass over an offer that's free and that's in nobody's way.
    if not is_free or not @contested.is_empty() { keep_better(edit next, passed, partial) }
    if not is_free { continue }

    for requirement in @homes(outlook) {
      var after = Outlook { taken: (passed.taken + @contested).sorted(), room: passed.room }
      var score = partial.score
      score.awarded += @credits
      score.low_credits += @low_credits
      score.minus_courses_used -= @course_count
      if requirement is some(at) {
        counted = min(@credits, outlook.room[at])
        score.counted += counted
        after.room[at] = min(outlook.room[at] - counted, supply[at])
      }

      keep_better(edit next, after, Partial { score, last_link: trail.size })
      trail.push(Link { pick: Pick { offer: @offer, requirement }, previous: partial.last_link })
    }
  }

  next.map((outlook, partial) => (outlook, partial))
}

// The requirements that it could count toward. It's left in no requirement only if they're all met,
// since whatever it fills now is worth as much as anything that it displaces later.
fn Item.homes(self, outlook: Outlook) -> List<Size?> {
  unmet = @requirements.filter(at => outlook.room[at] > 0)
  if unmet.is_empty() { [none] } else { unmet.map(at => some(at)) }
}

fn keep_better(edit plans: Map<Outlook, Partial>, outlook: Outlook, partial: Partial) {
  edit kept = plans.get_or_insert(outlook, partial)
  if partial.score > kept.score { kept = partial }
}

fn items_for(offers: [Offer], requirements: [Requirement]) -> List<Item> {
  homes = accepting(offers, requirements)
  var numbers = Map<Resource, Size>(), items = List<Item>()
  for at, offer in offers {
    var needs: List<Size> = [number_of(edit numbers, :new_course(offer.target))]
    for place in offer.places { needs.push(number_of(edit numbers, :old_course(place))) }
    items.push(Item {
      offer: at,
      credits: offer.credits,
      low_credits: offer.low_credits,
      course_count: offer.places.size,
      requirements: homes[offer.target],
      needs,
      contested: [],
    })
  }

  items
}

fn mark_contested(edit items: List<Item>) {
  var wanted_later = Set<Size>()
  for at in reverse 0..items.size {
    items[at].contested = items[at].needs.filter(need => wanted_later.has(need))
    wanted_later.extend(items[at].needs)
  }
}

fn number_of(edit numbers: Map<Resource, Size>, resource: Resource) -> Size {
  next = numbers.size
  numbers.get_or_insert(resource, next)
}

// For each offer's new course, the positions of the requirements that it can count toward.
fn accepting(offers: [Offer], requirements: [Requirement]) -> Map<Text, List<Size>> {
  var found = Map.of(offers, offer => (Text(offer.target), List<Size>()))
  for at, requirement in requirements {
    for course in requirement.courses {
      if edit found.get(course) is some(homes) { homes.push_unique(at) }
    }
  }

  found
}

// Walks depth first from each item to those that need one of the same resources, so that few
// resources are undecided at once. The order only affects how much effort the best fit takes.
fn rivals_together(items: [Item]) -> List<Item> {
  var needing = Map<Size, List<Size>>()  // by resource
  for at, item in items {
    for need in item.needs { needing.get_or_insert(need, []).push(at) }
  }

  var ordered = List<Item>(), seen = Set<Size>()
  var stack = List.filled_by(items.size, at => Size(at)).reversed()
  while stack.pop() is some(at) {
    if not seen.add(at) { continue }
    ordered.push(items[at])
    for need in items[at].needs {
      if needing.swap_remove(need) is some(rivals) { stack.append(rivals.reversed()) }
    }
  }

  ordered
}
