// The account of a student's incoming credit. Every award that's shown or posted is made here, so
// these claims hold whatever the search in fit.stet proposes.
import ./terms { Code, CourseCredits, Credits }
import ./transcript { EarnedCredits, OldCourse }

// What the ledger keeps of an award. `places` are the positions in the transcript of the courses
// that paid for it.
pub data Debit { places: List<Size>, target: Code, credits: Credits }

pub type Ledger {
  pub readonly transcript: List<OldCourse>,
  pub readonly debits: List<Debit>,
  pub readonly drawn: List<Credits>,  // by place, what an award took
  unspent: List<EarnedCredits>,       // by place
}
  // No incoming credit is spent twice.
  claim every place in 0..@transcript.size { times_spent(@debits, place) <= 1 }

  // No new course is awarded twice.
  claim @debits.all_distinct(debit => debit.target)

  // Awarded credits never exceed those earned, for one award or in all.
  claim every debit in @debits { debit.credits <= earned_at(@transcript, debit.places) }
  claim @debits.sum(debit => debit.credits) + @unspent.sum()
    <= @transcript.sum(course => course.earned())

  claim @unspent.size == @transcript.size
  claim every place in 0..@transcript.size {
    @unspent[place]
      == if times_spent(@debits, place) == 0 { @transcript[place].earned() } else { 0 }
  }

  // What's awarded is just what was drawn, from courses that were spent and had that much.
  claim @drawn.size == @transcript.size
  claim @drawn.sum() == @debits.sum(debit => debit.credits)
  claim every place in 0..@transcript.size {
    0 <= @drawn[place] <= @transcript[place].earned() - @unspent[place]
  }

pub spec fn times_spent(debits: [Debit], place: Int) -> Int {
  claim result >= 0

  debits.sum(debit => debit.places.count(spent => spent == place))
}

pub spec fn earned_at(transcript: [OldCourse], places: [Size]) -> Credits {
  places.sum(place => transcript.get(place)?.earned() else 0)
}

pub fn Ledger.new(transcript: [OldCourse]) -> Ledger {
  claim result.transcript == transcript and result.debits.is_empty()

  Ledger {
    transcript: copy transcript,
    debits: [],
    drawn: transcript.map(_ => Credits(0)),
    unspent: transcript.map(course => course.earned()),
  }
}

// Uses up the courses at `places` for `target`, which is worth `worth`, and returns what that
// earns, which it draws from them in that order. It panics if one of them was failed or is already
// spent, or if `target` is already awarded.
pub fn Ledger.award(edit self, places: [Size], target: Code, worth: CourseCredits) -> Credits {
  claim result == min(worth, earned_at(@transcript, places))
  claim @debits == old @debits + [Debit { places: copy places, target, credits: result }]
  claim @transcript == old @transcript
  claim every place in 0..@transcript.size {
    places.has(place) or @drawn[place] == (old @drawn)[place]
  }

  if @debits.any(debit => debit.target == target) { panic("a new course is awarded only once") }

  var paid: Credits = 0
  for done, place in places {
    invariant paid == earned_at(@transcript, places[..done])
    invariant paid + @unspent.sum() == (old @unspent).sum()
    invariant @unspent.size == @transcript.size and @drawn.size == @transcript.size
    invariant @drawn.sum() == (old @drawn).sum() + min(worth, paid)
    invariant every other in 0..@drawn.size {
      places.has(other) or @drawn[other] == (old @drawn)[other]
    }

    invariant every other in 0..@drawn.size {
      0 <= @drawn[other] <= @transcript[other].earned() - @unspent[other]
    }

    invariant every other in 0..@unspent.size {
      if places[..done].has(other) {
        @unspent[other] == 0
          and (old @unspent)[other] > 0
          and places[..done].count(spent => spent == other) == 1
      } else {
        @unspent[other] == (old @unspent)[other]
      }
    }

    if @unspent[place] == 0 { panic("an award spends only credit that's left") }
    @drawn[place] = min(@unspent[place], max(worth - paid, 0))
    paid += @unspent[place]
    @unspent[place] = 0
  }

  credits = min(worth, paid)
  @debits.push(Debit { places: copy places, target, credits })
  credits
}
