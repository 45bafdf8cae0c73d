// Improves a fit that the search had to cut short.
//
// The search ranks its partial plans by what they count so far, so it can fill a requirement with
// courses that another turns out to need. This trades picks at random, and keeps the best plan that
// it passes through. It allows a trade that loses a little, since a gain may take several.
part of fit

// Returns picks that are at least as good as `picks`. The same input always gives the same ones.
// `items` are in the order of their offers.
fn improve(picks: [Pick], items: [Item], requirements: [Requirement], tries: Int) -> List<Pick> {
  traded = trade_at_random(picks, items, requirements, tries)
  with_low_grades = spend_low_grades(traded, items, requirements)
  place_spare_offers(with_low_grades, items, requirements)
}

// Returns the best plan that the trades pass through.
fn trade_at_random(
  picks: [Pick],
  items: [Item],
  requirements: [Requirement],
  tries: Int,
) -> List<Pick> {
  var plan = Plan(items, requirements), rng = random.new(0)
  for pick in picks { plan.add(pick) }

  // A twelfth of an average offer did best on the degrees that fit.tests draws.
  usual_loss = F64(items.sum(item => item.credits).units) / F64(items.size) / 12
  var best = copy picks, best_score = plan.score
  for _ in 0..tries {
    trade = plan.draw_trade(edit rng)
    plan.try_trade(trade, most_loss: -usual_loss * rng.float().ln())
    if plan.score > best_score { (best, best_score) = (plan.picks(), plan.score) }
  }

  best
}

// Low credits don't steer the trades, which leave ties to chance. So this tries each offer that has
// some in place of the picks in its way, and keeps it if the plan is better for it.
fn spend_low_grades(picks: [Pick], items: [Item], requirements: [Requirement]) -> List<Pick> {
  var plan = Plan(items, requirements)
  for pick in picks { plan.add(pick) }
  for item in items {
    if item.low_credits == 0 { continue }
    var rivals = List<Pick>()
    before = plan.score
    plan.make_way(item.offer, edit rivals)
    pick = Pick { offer: item.offer, requirement: item.requirements.max_by(at => plan.room[at]) }
    plan.add(pick)
    if plan.score <= before { plan.undo([pick], rivals) }
  }

  plan.picks()
}

// Trades can leave a pick in a requirement that's met without it, or leave out an offer that's
// free. This gives each of those a requirement that still has room, if there is one.
fn place_spare_offers(picks: [Pick], items: [Item], requirements: [Requirement]) -> List<Pick> {
  var plan = Plan(items, requirements), spare = List<Size>()
  for pick in picks {
    if pick.requirement is some(at) and plan.room[at] > 0 {
      plan.add(pick)
    } else {
      spare.push(pick.offer)
    }
  }

  for offer in spare + items.map(item => item.offer) {
    if plan.rival_of(offer) is not none { continue }
    requirement = items[offer].requirements.filter(at => plan.room[at] > 0).first()
    plan.add(Pick { offer, requirement })
  }

  plan.picks()
}

type Plan {
  items: [Item],              // by offer
  suiting: List<List<Size>>,  // by requirement, the offers that could count toward it
  holders: List<Pick?>,       // by resource
  room: List<Credits>,        // by requirement, and below 0 if it has more than it needs
  score: Score = Score {},
}

fn Plan.new(items: [Item], requirements: [Requirement]) -> Plan {
  resources = Set.of(items.flat_map(item => item.needs))
  Plan {
    items,
    suiting: List.filled_by(requirements.size, at => {
      items.filter(item => item.requirements.has(at)).map(item => item.offer)
    }),
    holders: List<Pick?>.filled(resources.size, none),
    room: requirements.map(requirement => Credits(requirement.credits)),
  }
}

fn Plan.picks(self) -> List<Pick> {
  Set.of(@holders.filter_map(holder => holder)).keys().sorted_by(pick => pick.offer)
}

// Sends an offer to one of its requirements, and another to the requirement that loses a pick by
// that. The two never need the same resource.
fn Plan.draw_trade(self, edit rng: random.Rng) -> List<Pick> {
  first = @items[rng.below(@items.size)]
  moved = Pick { offer: first.offer, requirement: rng.choice(first.requirements) }
  vacated = @holders[first.needs[0]]?.requirement else return [moved]
  second = @items[@suiting[vacated][rng.below(@suiting[vacated].size)]]
  if second.needs.any(need => first.needs.has(need)) { return [moved] }
  [moved, Pick { offer: second.offer, requirement: vacated }]
}

// Takes these picks in place of those that are in their way, unless that loses too much.
fn Plan.try_trade(edit self, trade: [Pick], most_loss: F64) {
  before = @score
  var rivals = List<Pick>()
  for pick in trade {
    @make_way(pick.offer, edit rivals)
    @add(pick)
  }

  if before.weight() - @score.weight() <= most_loss { return }
  @undo(trade, rivals)
}

// Moves the picks that are in an offer's way to `rivals`.
fn Plan.make_way(edit self, offer: Size, edit rivals: List<Pick>) {
  while @rival_of(offer) is some(rival) {
    @remove(rival)
    rivals.push(rival)
  }
}

fn Plan.undo(edit self, trade: [Pick], rivals: [Pick]) {
  for pick in trade { @remove(pick) }
  for rival in rivals { @add(rival) }
}

// A pick that holds something that this offer needs.
fn Plan.rival_of(self, offer: Size) -> Pick? {
  for need in @items[offer].needs {
    if @holders[need] is some(holder) { return holder }
  }

  none
}

// One number for how good a plan is, so that a trade's loss has a size. The requirements come
// first, so a credit that's merely awarded has to weigh less than one that counts toward them, but
// it can't weigh nothing, or the trades would throw awards away. A quarter is a rule of thumb,
// since this only steers the trades, and the best plan is still chosen by its whole score.
fn Score.weight(self) -> F64 { F64(@counted.units) + F64(@awarded.units) / 4 }

fn Plan.add(edit self, pick: Pick) { @change(pick, holder: pick, times: 1) }
fn Plan.remove(edit self, pick: Pick) { @change(pick, holder: none, times: -1) }

fn Plan.change(edit self, pick: Pick, holder: Pick?, times: Int) {
  item = @items[pick.offer]
  for need in item.needs { @holders[need] = holder }
  @score.awarded += item.credits * times
  @score.low_credits += item.low_credits * times
  @score.minus_courses_used -= item.course_count * times
  at = pick.requirement else return
  missing = max(@room[at], 0)
  @room[at] -= item.credits * times
  @score.counted += missing - max(@room[at], 0)
}
