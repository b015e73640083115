// Goes through a sheet's folds in order, into and out of the sequences that it uses. They're never
// expanded in advance, since a few lines of nested sequences can stand for billions of folds.
import ./problem { Use }
import ./script { FoldStep, Sequence, Step, are_in_order, can_run, runs_only_first }

// A fold step, with its line and the uses that led to it, innermost first.
pub spec data TracedStep { line: Int, uses: List<Use>, step: FoldStep }

// The folds that these steps stand for, with each `do` replaced by its sequence's steps.
pub spec fn written_out(sequences: [Sequence], steps: [Step]) -> [TracedStep] {
  expand(sequences, sequences.size, steps, [])
}

// Only the first `known` sequences are defined where these steps are, and `uses` led to them.
spec fn expand(sequences: [Sequence], known: Int, steps: [Step], uses: [Use]) -> [TracedStep] {
  require 0 <= known <= sequences.size
  decreases (known, steps.size)

  Step { line, action } = steps.first() else return []
  later = expand(sequences, known, steps[1..], uses)
  match action {
    :fold(step) => [TracedStep { line, uses, step }] + later
    :run(index) if index < known => {
      use = Use { line, name: sequences[index].name }
      expand(sequences, index, sequences[index].steps, [use] + uses) + later
    }
    :run(_) => later  // No Script has such a step.
  }
}

// The steps that are left in a sequence, or in the sheet itself if there's no `use`.
data Frame { use: Use?, rest: [Step] }

pub type Walk { sequences: [Sequence], frames: List<Frame> }
  claim are_in_order(@sequences)
  claim every frame in @frames { runs_only_first(@sequences.size, frame.rest) }

// The folds that are still to come.
pub spec fn Walk.remaining(self) -> [TracedStep] { remaining_in(@sequences, @frames) }

spec fn remaining_in(sequences: [Sequence], frames: [Frame]) -> [TracedStep] {
  frame = frames.last() else return []
  expand(sequences, sequences.size, frame.rest, uses_in(frames))
    + remaining_in(sequences, frames[..frames.size - 1])
}

spec fn uses_in(frames: [Frame]) -> [Use] { frames.filter_map(frame => frame.use).reversed() }

pub fn Walk.new(sequences: [Sequence], steps: [Step]) -> Walk {
  proved require can_run(sequences, steps)
  claim result.remaining() == written_out(sequences, steps)

  Walk { sequences, frames: [Frame { use: none, rest: steps }] }
}

// Returns the next fold and its line.
pub fn Walk.next_fold(edit self) -> (Int, FoldStep)? {
  claim if result is some((line, step)) {
    (old self).remaining() == [TracedStep { line, uses: uses_in(@frames), step }] + @remaining()
  } else {
    (old self).remaining().is_empty()
  }

  loop {
    invariant @sequences == old @sequences
    invariant every frame in @frames { runs_only_first(@sequences.size, frame.rest) }
    invariant remaining_in(@sequences, @frames) == (old self).remaining()

    spec before = @frames
    edit frame = try @frames.last()
    [step, ..] = frame.rest else {
      _ = @frames.pop()
      continue
    }

    frame.rest = frame.rest[1..]
    match step.action {
      :fold(fold) => {
        proof takes_a_step(@sequences, before, @frames)
        return (step.line, fold)
      }
      :run(index) => {
        sequence = @sequences[index]
        proof takes_a_step(@sequences, before, @frames)
        proof later_sequences_are_unused(
          @sequences,
          index,
          sequence.steps,
          [Use { line: step.line, name: sequence.name }] + uses_in(@frames),
        )
        @frames.push(Frame {
          use: Use { line: step.line, name: sequence.name },
          rest: sequence.steps,
        })
      }
    }
  }
}

// The lines that led to the latest fold, innermost first.
pub fn Walk.uses(self) -> List<Use> { @frames.filter_map(frame => frame.use).reversed() }

// The line of the fold with this index, and the lines that led to it.
pub fn locate_fold(sequences: [Sequence], steps: [Step], index: Size) -> (Int, List<Use>) {
  proved require can_run(sequences, steps)
  claim written_out(sequences, steps).get(index) is some(fold)
    and result.0 == fold.line
    and result.1 == fold.uses

  var walk = Walk(sequences, steps)
  spec all = written_out(sequences, steps)
  for passed in 0..index {
    invariant walk.remaining() == all[min(passed, all.size)..]

    _ = walk.next_fold()
  }

  (line, _) = walk.next_fold() else panic("the index is of one of these steps' folds")
  (line, walk.uses())
}

proof fn later_sequences_are_unused(sequences: [Sequence], known: Int, steps: [Step], uses: [Use]) {
  require 0 <= known <= sequences.size, runs_only_first(known, steps)
  claim expand(sequences, known, steps, uses) == expand(sequences, sequences.size, steps, uses)

  if not steps.is_empty() {
    later_sequences_are_unused(sequences, known, steps[1..], uses)
  }
}

// Taking a step from the innermost frame leaves the frames around it as they were.
proof fn takes_a_step(sequences: [Sequence], before: [Frame], after: [Frame]) {
  require before.size == after.size, before.size > 0
  require before[..before.size - 1] == after[..after.size - 1]
  require before[before.size - 1].use == after[after.size - 1].use
  claim uses_in(before) == uses_in(after)
  claim remaining_in(sequences, before[..before.size - 1])
    == remaining_in(sequences, after[..after.size - 1])
}
