import random

fn offer(places: [Size], target: Str, credits: Credits = 3) -> Offer {
  Offer { places: copy places, target, credits, low_credits: 0 }
}

fn requirement(credits: Credits, courses: Str) -> Requirement {
  Requirement { name: "any", credits, courses: courses.words().map(code => Code(code)) }
}

test "a required course beats two others that would earn more" {
  offers = [offer([0], "X"), offer([1], "Y"), offer([0, 1], "Z", 5)]
  expect choose(offers, [requirement(5, "Z")]).picks == [Pick { offer: 2, requirement: 0 }]
  expect choose(offers, []).picks.map(pick => pick.offer) == [0, 1]
}

test "a course that suits two requirements goes to the one that needs it" {
  fit = choose([offer([0], "X"), offer([1], "Y")], [requirement(3, "X Y"), requirement(3, "X")])
  expect fit.picks == [Pick { offer: 0, requirement: 1 }, Pick { offer: 1, requirement: 0 }]
}

expect choose([], [requirement(3, "X")]) == Fit { picks: [], is_best: true }

// What some picks are worth, in order of importance, or none if they aren't allowed.
fn worth(
  picks: [Pick],
  offers: [Offer],
  wanted: [Requirement],
) -> (Credits, Credits, Credits, Int)? {
  var places = Set<Size>(), targets = Set<Text>(), sent = List<Credits>.filled(wanted.size, 0)
  for pick in picks {
    Offer { places: used, target, credits, .. } = offers[pick.offer]
    if not targets.add(target) { return none }
    for place in used {
      if not places.add(place) { return none }
    }

    if pick.requirement is some(at) {
      if not wanted[at].courses.has(target) { return none }
      sent[at] += credits
    }
  }

  counted = List.filled_by(wanted.size, at => min(sent[at], wanted[at].credits)).sum()
  taken = picks.map(pick => offers[pick.offer])
  (counted, taken.sum(each => each.credits), taken.sum(each => each.low_credits), -places.size)
}

// Tries everything that could be done with the offers from `next` on.
fn most_worth(
  picks: [Pick],
  next: Size,
  offers: [Offer],
  wanted: [Requirement],
) -> (Credits, Credits, Credits, Int)? {
  so_far = try worth(picks, offers, wanted)
  if next == offers.size { return so_far }

  var best = try most_worth(picks, next + 1, offers, wanted)
  for at in -1..wanted.size {
    more = picks + [Pick { offer: next, requirement: Size.of(at) }]
    if most_worth(more, next + 1, offers, wanted) is some(found) and found > best { best = found }
  }

  best
}

// Draws offers of one or two old courses, and requirements that each accept about a third of the
// new courses.
fn draw(
  seed: u64,
  count: Size,
  courses: Size,
  requirements: Size,
) -> (List<Offer>, List<Requirement>) {
  var rng = random.new(seed), offers = List<Offer>(), wanted = List<Requirement>()
  for _ in 0..count {
    places = Set.of([Size(rng.below(courses)), Size(rng.below(courses))][..1 + rng.below(2)]).keys()
    drawn = offer(places, "T{rng.below(courses)}", Credits.units(50 + 50 * rng.below(8)))
    low_credits = [0, 0.5, drawn.credits][rng.below(3)]
    offers.push(Offer { ..drawn, low_credits })
  }

  for _ in 0..requirements {
    var codes = "NONE"
    for at in 0..courses {
      if rng.below(3) == 0 { codes.add(" T{at}") }
    }

    wanted.push(requirement(Credits.units(100 + 100 * rng.below(7)), codes))
  }

  (offers, wanted)
}

test "the fit is as good as the best of all possible picks" (seed: u64) {
  (offers, wanted) = draw(seed, count: 8, courses: 6, requirements: 3)
  fit = choose(offers, wanted)
  expect fit.is_best
  expect worth(fit.picks, offers, wanted) == most_worth([], 0, offers, wanted)
}

test "a search that runs short of effort still picks what's allowed, and says so" (
  seed: u64,
  effort: u8,
) {
  (offers, wanted) = draw(seed, count: 12, courses: 8, requirements: 3)
  hurried = choose(offers, wanted, effort)
  found = worth(hurried.picks, offers, wanted)
  expect found is not none
  if hurried.is_best {
    expect found == worth(choose(offers, wanted).picks, offers, wanted)
  }
}

test "trades never make a fit worse, and leave nothing idle that could count" (
  seed: u64,
  tries: u8,
) {
  (offers, wanted) = draw(seed, count: 12, courses: 8, requirements: 3)
  items = items_for(offers, wanted)
  start = search(items, wanted, effort: 1).0.picks
  picks = improve(start, items, wanted, tries)
  expect worth(picks, offers, wanted) is some(now)
    and worth(start, offers, wanted) is some(before)
    and now >= before

  for at in 0..offers.size {
    added = picks + [Pick { offer: at, requirement: none }]
    expect worth(added, offers, wanted) is none
  }

  for at, each in wanted {
    sent = picks.sum(pick => if pick.requirement == at { offers[pick.offer].credits } else { 0 })
    expect sent >= each.credits
      or not picks.any(
        pick => pick.requirement is none and each.courses.has(offers[pick.offer].target)
      )
  }
}

// Each course has a match in its own subject, a third have a second one, and a fifth are also half
// of a pair. Each of ten subjects has a requirement, and two more requirements cut across them.
fn typical(seed: u64) -> (List<Offer>, List<Requirement>) {
  var rng = random.new(seed), offers = List<Offer>()
  for place in 0..40 {
    subject = place / 4
    offers.push(offer([place], "S{subject}-{place % 4}", Credits.units(300 + 100 * rng.below(2))))
    if rng.below(3) == 0 { offers.push(offer([place], "S{subject}-{rng.below(6)}")) }
    if place % 4 > 0 and rng.below(4) == 0 {
      offers.push(offer([place - 1, place], "S{subject}-5", 5))
    }
  }

  var wanted = List.filled_by(10, at => requirement(9, "S{at}-0 S{at}-1 S{at}-2 S{at}-4 S{at}-5"))
  for level in [0, 3] {
    wanted.push(requirement(12, List.filled_by(10, at => "S{at}-{level}").join(" ")))
  }

  (offers, wanted)
}

test "a typical transcript of 40 courses gets its best fit" {
  (offers, wanted) = typical(u64(each(0..20)))
  expect choose(offers, wanted).is_best
}

// A degree that 40 courses can meet exactly: 30 of them in twelve subjects, and the rest in a
// requirement that takes any course. A course suits about one other subject too. With `has_decoys`,
// a third of them also have a match that suits other subjects and not their own.
fn just_enough(
  seed: u64,
  credits: [Credits],
  has_decoys: Bool,
) -> (List<Offer>, List<Requirement>) {
  var rng = random.new(seed), offers = List<Offer>(), needs = List<Credits>.filled(13, 0)
  var codes = List<Text>.filled(13, "")
  for place in 0..40 {
    (home, earned) = (if place < 30 { place % 12 } else { 12 }, credits[rng.below(credits.size)])
    needs[home] += earned
    codes[home].add(" T{place}")
    has_decoy = has_decoys and rng.below(3) == 0
    for target in ["T{place}", "D{place}"].first_items(if has_decoy { 2 } else { 1 }) {
      offers.push(offer([place], target, earned))
      for at in 0..13 {
        if at == 12 or rng.below(10) == 0 { codes[at].add(" {target}") }
      }
    }
  }

  var wanted = List.filled_by(13, at => requirement(needs[at], codes[at]))
  rng.shuffle(edit offers)
  rng.shuffle(edit wanted)
  (offers, wanted)
}

// These are too large to try every choice, but it's known that nothing need be left unmet.
test "40 courses that are just enough for a degree meet all of its requirements" {
  set_time_limit(120s)
  credits: List<Credits> = if each(false, true) { [3, 3, 4] } else { [3] }
  (offers, wanted) = just_enough(u64(each(0..25)), credits, has_decoys: each(false, true))
  required = wanted.sum(each => each.credits)
  expect worth(choose(offers, wanted).picks, offers, wanted) == (required, required, 0, -40)
}

test "a search that's cut short still spends a low grade in place of its equal" {
  set_time_limit(120s)
  (plain, wanted) = just_enough(u64(each(0..10)), [3, 3, 4], has_decoys: false)
  twins = plain.first_items(15).map(each => {
    Offer { ..each, places: [each.places[0] + 40], low_credits: each.credits }
  })

  offers = if each(false, true) { plain + twins } else { twins + plain }
  fit = choose(offers, wanted)
  required = wanted.sum(each => each.credits)
  expect not fit.is_best
  expect worth(fit.picks, offers, wanted)
    == (required, required, twins.sum(each => each.credits), -40)
}

// Each course earns 3 credits alone, and only 5 with any of many others.
test "a tangle that's too large to search still doesn't waste courses on pairs" {
  var rng = random.new(1), offers = List<Offer>()
  for place in 0..100 { offers.push(offer([place], "S{place}")) }
  for n in 0..300 {
    offers.push(offer([Size(rng.below(50)), Size(50 + rng.below(50))], "P{n}", 5))
  }

  expect choose(offers, []).picks.sum(pick => offers[pick.offer].credits) == 300
}
