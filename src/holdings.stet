// How much of one bond is held on each day.
import ./bonds { Day }
import ./money { Amount, Money }

// The face amount that is held from a day on, until the next step.
data Step { from: Day, face: Amount }

pub type Holdings { steps: List<Step> = [] }
  claim every i in 0..@steps.size {
    every j in i + 1..@steps.size { @steps[i].from < @steps[j].from }
  }

pub type OutOfRange = oversold | too_large

// A purchase is positive, and a sale is negative.
pub type Change = Money where -1_000_000_000_000 <= it <= 1_000_000_000_000

pub fn Holdings.new() -> Holdings { Holdings {} }

pub fn Holdings.face_on(self, day: Day) -> Amount {
  begun = @steps.partition_point(step => step.from <= day)
  if begun == 0 { 0 } else { @steps[begun - 1].face }
}

// The face amount on this day, and the day on which it may next change, or `until` if that's
// sooner.
pub fn Holdings.run_from(self, day: Day, until: Int) -> (Amount, Int) {
  proved require day < until

  claim day < result.1 <= until
  claim every other: Day {
    if day <= other < result.1 { @face_on(other) == result.0 }
  }

  begun = @steps.partition_point(step => step.from <= day)
  face: Amount = if begun == 0 { 0 } else { @steps[begun - 1].face }
  (face, min(@steps.get(begun)?.from else until, until))
}

// After this change, from nothing to one trillion would be held on this day and every later one.
pub spec fn Holdings.has_room_for(self, day: Day, change: Change) -> Bool {
  every other: Day {
    if other >= day { 0 <= @face_on(other) + change <= 1_000_000_000_000 }
  }
}

fn changed(face: Amount, change: Change) -> Amount {
  total = face + change
  if total < 0 { fail OutOfRange.oversold }
  Amount.of(total) else fail OutOfRange.too_large
}

// Changes the face amount on this day and every later one. So a sale is also refused if it would
// leave too little for a later sale that's already booked.
pub fn Holdings.change_from(edit self, day: Day, change: Change) {
  claim if fails { identical(self, old self) }
  claim if fails { not (old self).has_room_for(day, change) }

  claim if succeeds {
    every other: Day {
      @face_on(other) == (old self).face_on(other) + if other >= day { change } else { 0 }
    }
  }

  earlier = @steps.partition_point(step => step.from < day)
  begun = @steps.partition_point(step => step.from <= day)
  first = Step { from: day, face: changed(@face_on(day), change) }
  later = @steps[begun..].map(step => Step { ..step, face: changed(step.face, change) })

  @steps.truncate(earlier)
  @steps.push(first)
  @steps.append(later)
}
