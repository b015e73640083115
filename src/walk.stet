// Goes through a sheet's folds in order, into and out of the sequences that it uses. They're never
// expanded in advance, since a few lines of nested sequences can stand for billions of folds.
import ./problem { Use }
import ./script { FoldStep, Sequence, Step }

// The steps that are left in a sequence, or in the sheet itself if there's no `use`.
data Frame { use: Use?, rest: [Step] }

pub type Walk { sequences: [Sequence], frames: List<Frame> }

pub fn Walk.new(sequences: [Sequence], steps: [Step]) -> Walk {
  Walk { sequences, frames: [Frame { use: none, rest: steps }] }
}

// Returns the next fold and its line.
pub fn Walk.next_fold(edit self) -> (Int, FoldStep)? {
  loop {
    edit frame = try @frames.last()
    [step, ..] = frame.rest else {
      _ = @frames.pop()
      continue
    }

    frame.rest = frame.rest[1..]
    match step.action {
      :fold(fold) => return (step.line, fold)
      :run(index) => {
        sequence = @sequences[index]
        @frames.push(Frame {
          use: Use { line: step.line, name: sequence.name },
          rest: sequence.steps,
        })
      }
    }
  }
}

// The lines that led to the latest fold, innermost first.
pub fn Walk.uses(self) -> List<Use> { @frames.filter_map(frame => frame.use).reversed() }

// The line of the fold with this index, and the lines that led to it.
pub fn locate_fold(sequences: [Sequence], steps: [Step], index: Size) -> (Int, List<Use>) {
  var walk = Walk(sequences, steps)
  for _ in 0..index { _ = walk.next_fold() }
  (line, _) = walk.next_fold() else panic("the index is of one of these steps' folds")
  (line, walk.uses())
}
