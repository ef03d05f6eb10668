// How much of one bond is held on each day.
import ./bonds { Day }
import ./money { Amount, Money }

// The face amount that is held from a day on, until the next step.
data Step { from: Day, face: Amount }

pub type Holdings { steps: List<Step> = [] }
  claim every i in 0..@steps.size {
    every j in i + 1..@steps.size { @steps[i].from < @steps[j].from }
  }

pub type OutOfRange = oversold | too_large

// A purchase is positive, and a sale is negative.
pub type Change = Money where -1_000_000_000_000 <= it <= 1_000_000_000_000

pub fn Holdings.new() -> Holdings { Holdings {} }

pub fn Holdings.face_on(self, day: Day) -> Amount {
  begun = @steps.partition_point(step => step.from <= day)
  if begun == 0 { 0 } else { @steps[begun - 1].face }
}

// The first day on which something is held.
pub fn Holdings.first_held(self) -> Day? {
  claim if result is some(first) { @face_on(first) > 0 }
  claim every day: Day {
    if @face_on(day) > 0 { result is some(first) and first <= day }
  }

  @steps.first_where(step => step.face > 0)?.from
}

// Some days in a row with the same face amount. They end before `until`.
pub data Run { face: Amount, from: Day, until: Int }

// Splits the days from `from` and before `until` wherever there's a step.
pub fn Holdings.runs(self, from: Day, until: Day) -> List<Run> {
  proved require from < until

  claim result.size > 0 and result[0].from == from and result[result.size - 1].until == until
  claim every i in 1..result.size { result[i - 1].until == result[i].from }
  claim every run in result { from <= run.from < run.until <= until and @is_level(run) }

  begun = @steps.partition_point(step => step.from <= from)
  var runs = List<Run>(), run = Run { face: @face_on(from), from, until }
  for at, step in @steps[begun..] {
    invariant from <= run.from < until and run.until == until
    invariant if at == 0 {
      run.from == from and run.face == @face_on(from)
    } else {
      run.from == @steps[begun + at - 1].from and run.face == @steps[begun + at - 1].face
    }

    // The runs so far begin at `from`, and end where the one in hand begins.
    invariant if runs.size == 0 {
      run.from == from
    } else {
      runs[0].from == from and runs[runs.size - 1].until == run.from
    }

    invariant every done in runs { from <= done.from < done.until <= until and @is_level(done) }

    if step.from >= until { break }
    runs.push(Run { ..run, until: step.from })
    run = Run { face: step.face, from: step.from, until }
  }

  runs.push(run)
  runs
}

pub spec fn Holdings.is_level(self, run: Run) -> Bool {
  every day: Day {
    if run.from <= day < run.until { @face_on(day) == run.face }
  }
}

// After this change, from nothing to one trillion would be held on this day and every later one.
pub spec fn Holdings.has_room_for(self, day: Day, change: Change) -> Bool {
  every other: Day {
    if other >= day { 0 <= @face_on(other) + change <= 1_000_000_000_000 }
  }
}

fn changed(face: Amount, change: Change) -> Amount {
  total = face + change
  if total < 0 { fail OutOfRange.oversold }
  Amount.of(total) else fail OutOfRange.too_large
}

// Changes the face amount on this day and every later one. So a sale is also refused if it would
// leave too little for a later sale that's already booked.
pub fn Holdings.change_from(edit self, day: Day, change: Change) {
  claim if fails { identical(self, old self) }
  claim if fails { not (old self).has_room_for(day, change) }

  claim if succeeds {
    every other: Day {
      @face_on(other) == (old self).face_on(other) + if other >= day { change } else { 0 }
    }
  }

  earlier = @steps.partition_point(step => step.from < day)
  begun = @steps.partition_point(step => step.from <= day)
  first = Step { from: day, face: changed(@face_on(day), change) }
  later = @steps[begun..].map(step => Step { ..step, face: changed(step.face, change) })

  @steps.truncate(earlier)
  @steps.push(first)
  @steps.append(later)
}
