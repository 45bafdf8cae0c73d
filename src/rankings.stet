// One group's best candidates, in order (shortlists.stet).
import sorted

// A candidate for the new course at the position `target`. A higher score is more useful.
pub data Lead { score: Int, target: Size }

fn Lead.is_ahead_of(self, other: Lead) -> Bool {
  @score > other.score or (@score == other.score and @target < other.target)
}

pub type Ranking { pub readonly leads: List<Lead> }
  // The best is first, and no new course is there twice.
  claim every later in 0..@leads.size {
    every at in 0..later {
      @leads[at].is_ahead_of(@leads[later]) and @leads[at].target != @leads[later].target
    }
  }

// Whether it has a lead, or `length` others that are at least as useful.
pub spec fn Ranking.covers(self, lead: Lead, length: Int) -> Bool {
  @leads.has(lead) or @leads.count(each => each.score >= lead.score) >= length
}

// Keeps at least the best `length` of the leads whose targets aren't `known`. They're in order of
// target.
pub fn Ranking.best_of(leads: [Lead], length: Size, targets: [Text], known: Set<Text>) -> Ranking {
  require length > 0
  claim every lead in leads {
    if targets.get(lead.target) is some(target) and not known.has(target) {
      result.covers(lead, length)
    }
  }

  // `smallest` makes no claim about its items, so it only proposes where to cut.
  count = length + known.size
  is_cut = leads.size > count
  var best = if is_cut {
    last = sorted.smallest(leads, count, (a, b) => a.is_ahead_of(b))[count - 1]
    leads.filter(lead => lead.score >= last.score and not last.is_ahead_of(lead))
  } else {
    copy leads
  }

  best.retain(lead => not known.has(targets[lead.target]))
  if is_cut and best.size < length { panic("only a full list is cut") }
  if any at in 1..best.size { best[at - 1].target >= best[at].target } {
    panic("leads come in the order of their targets")
  }

  prove every later in 0..best.size {
    every at in 0..later { best[at].target < best[later].target }
  }

  prove best.all_distinct(lead => lead.target)
  best.sort_with((a, b) => a.is_ahead_of(b))
  prove best.all_distinct(lead => lead.target)
  prove every lead in leads {
    if targets.get(lead.target) is some(target) and not known.has(target) {
      best.has(lead) or (best.size >= length and every kept in best { kept.score >= lead.score })
    }
  }

  Ranking { leads: copy best[..] }  // A copy has no spare room, and thousands of these are kept.
}

fn Ranking.insert(edit self, lead: Lead) {
  proved require every each in @leads { each.target != lead.target }
  claim @leads.size == old @leads.size + 1
  claim every each: Lead { @leads.has(each) == (each == lead or (old @leads).has(each)) }

  @leads.insert(@leads.partition_point(each => each.is_ahead_of(lead)), lead)
}

// Each lead of `other` is inserted by itself, so that should be the shorter one.
pub fn Ranking.merged_with(self, other: Ranking) -> Ranking {
  claim every lead: Lead, length: Size {
    if @covers(lead, length) or other.covers(lead, length) { result.covers(lead, length) }
  }

  var merged = copy self
  for lead in other.leads {
    if merged.leads.has(lead) { continue }
    if merged.leads.any(each => each.target == lead.target) { panic("a candidate has one score") }
    merged.insert(lead)
  }

  proof more_leads_cover_more(self, merged)
  proof more_leads_cover_more(other, merged)
  merged
}

proof fn more_leads_cover_more(fewer: Ranking, more: Ranking) {
  require every each in fewer.leads { more.leads.has(each) }
  claim every lead: Lead, length: Size {
    if fewer.covers(lead, length) { more.covers(lead, length) }
  }

  prove every lead: Lead {
    fewer.leads.count(each => each.score >= lead.score)
      <= more.leads.count(each => each.score >= lead.score)
  } by {
    pigeonhole(
      fewer.leads.filter(each => each.score >= lead.score),
      each => each,
      more.leads.filter(each => each.score >= lead.score),
    )
  }
}

pub fn Ranking.take_first(edit self) -> Lead {
  claim result == (old @leads)[0] and @leads == (old @leads)[1..]

  @leads.remove(0)
}

pub fn Ranking.remove_target(edit self, target: Size) {
  claim @leads == (old @leads).filter(each => each.target != target)

  @leads.retain(each => each.target != target)
}
