// One group's best candidates, in order (shortlists.stet).

// A candidate for the new course that's at `position` in a list of targets. A higher score is more
// useful.
pub data Lead { score: Int, position: Size }

inline fn Lead.is_ahead_of(self, other: Lead) -> Bool {
  @score > other.score or (@score == other.score and @position < other.position)
}

pub type Ranking { pub readonly leads: List<Lead> }
  // The best is first, and no new course is there twice.
  claim every later in 0..@leads.size {
    every at in 0..later {
      @leads[at].is_ahead_of(@leads[later]) and @leads[at].position != @leads[later].position
    }
  }

// Whether it has a lead, or `length` others that are at least as useful.
pub spec fn Ranking.covers(self, lead: Lead, length: Int) -> Bool {
  @leads.has(lead) or @leads.count(each => each.score >= lead.score) >= length
}

// Keeps the best `length` of the leads whose targets aren't `known`. They're in order of position.
pub fn Ranking.best_of(leads: [Lead], length: Size, targets: [Text], known: Set<Text>) -> Ranking {
  require length > 0
  claim every lead in leads {
    if targets.get(lead.position) is some(target) and not known.has(target) {
      result.covers(lead, length)
    }
  }

  var best = Ranking { leads: [] }, cutoff: Int? = none, least_position: Size = 0
  for done, lead in leads {
    invariant every kept in best.leads { kept.position < least_position }
    invariant if cutoff is some(score) {
      best.leads.size == length and every kept in best.leads { kept.score >= score }
    }

    invariant every seen in leads[..done] {
      if targets.get(seen.position) is some(target) and not known.has(target) {
        best.leads.has(seen) or (cutoff is some(score) and seen.score <= score)
      }
    }

    if cutoff is some(score) and lead.score <= score { continue }
    if known.has(targets[lead.position]) { continue }
    if lead.position < least_position { panic("leads come in the order of their targets") }
    least_position = lead.position + 1
    best.insert(lead)
    if best.leads.size < length { continue }
    cutoff = best.keep_first(length)
  }

  // A copy has no spare room, and thousands of these are kept.
  Ranking { leads: copy best.leads[..] }
}

fn Ranking.insert(edit self, lead: Lead) {
  proved require every each in @leads { each.position != lead.position }
  claim @leads.size == old @leads.size + 1
  claim every each: Lead { @leads.has(each) == (each == lead or (old @leads).has(each)) }

  @leads.insert(@leads.partition_point(each => each.is_ahead_of(lead)), lead)
}

// Returns the lowest score that's kept.
fn Ranking.keep_first(edit self, length: Size) -> Int {
  require 0 < length <= @leads.size
  claim @leads.size == length
  claim every each in @leads { each.score >= result and (old @leads).has(each) }
  claim every each in old @leads { @leads.has(each) or each.score <= result }
  claim any each in @leads { each.score == result }

  @leads.truncate(length)
  @leads[length - 1].score
}

// Each lead of `other` is inserted by itself, so that should be the shorter one.
pub fn Ranking.merged_with(self, other: Ranking) -> Ranking {
  claim every lead: Lead, length: Size {
    if @covers(lead, length) or other.covers(lead, length) { result.covers(lead, length) }
  }

  var merged = copy self
  for lead in other.leads {
    if merged.leads.has(lead) { continue }
    if merged.leads.any(each => each.position == lead.position) {
      panic("a candidate has one score")
    }

    merged.insert(lead)
  }

  proof more_leads_cover_more(self, merged)
  proof more_leads_cover_more(other, merged)
  merged
}

proof fn more_leads_cover_more(fewer: Ranking, more: Ranking) {
  require every each in fewer.leads { more.leads.has(each) }
  claim every lead: Lead, length: Size {
    if fewer.covers(lead, length) { more.covers(lead, length) }
  }

  prove every lead: Lead {
    fewer.leads.count(each => each.score >= lead.score)
      <= more.leads.count(each => each.score >= lead.score)
  } by {
    pigeonhole(
      fewer.leads.filter(each => each.score >= lead.score),
      each => each,
      more.leads.filter(each => each.score >= lead.score),
    )
  }
}

pub fn Ranking.take_first(edit self) -> Lead {
  claim result == (old @leads)[0] and @leads == (old @leads)[1..]

  @leads.remove(0)
}

pub fn Ranking.remove_position(edit self, position: Size) {
  claim @leads == (old @leads).filter(each => each.position != position)

  @leads.retain(each => each.position != position)
}
