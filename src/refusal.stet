// Why a swap or a rewind was refused.

import ./machine { Location }

// Every frame that's in the way, oldest first. The function is the one being swapped, or for a
// rewind alone, the rewound frame's.
pub data Refusal { function: Text, frames: List<BlockedFrame>, change: Change = :swap }

// A swap that has a rewind counts as a swap.
pub type Change = swap | rewind

// The depth is the one that `Machine.frame` takes, and the line is where it's paused, in the old
// code.
pub data BlockedFrame { depth: Size, line: Int, reasons: List<Reason> }

pub type Reason =
  // The frame's statement was deleted or moved, or it's unclear which new one stands for it.
  | no_matching_statement
  // The frame is partway through a statement, and the edit changes what it has already done there.
  | past_the_change
  // The edit keeps this variable, but takes a word from its end that isn't 0 in this frame.
  | variable_shrinks(Text)
  // A live pointer points at this variable, which the edit removes or whose frame is dropped. If
  // there's an index, the variable is kept, and the pointer is at that word, which a shrink loses.
  | loses_target(variable: Text, holder: Holder, index: Size?)
  // Once the older frames have grown, there's no room for this one to.
  | exceeds_max_words
  // This edit or an earlier one brought this parameter, and the frame may read it before it has
  // stored to it.
  | missing_argument(Text)
  // This name was a global's and is now a local's, or the reverse, and the frame may read it before
  // it has stored to it.
  | changes_scope(Text)

// Where a pointer is kept.
pub type Holder = variable(Location) | operand(frame: Size)

Refusal is Shown {
  fn text(self) -> Text {
    var text = "can't {@change} {@function}:"
    for frame in @frames {
      for reason in frame.reasons {
        text.add("\n  frame {frame.depth}, line {frame.line}: {reason}")
      }
    }

    text
  }
}

Reason is Shown {
  fn text(self) -> Text {
    match self {
      :no_matching_statement => "no new statement matches the one that it's in"
      :past_the_change => "it has already run a part of this statement that the edit changes"
      :variable_shrinks(name) => "{name} would be too small to keep its value"
      :loses_target(name, holder, index) => {
        lost = if index is some(word) { "{name}[{word}]" } else { name }
        "{lost} is removed, but {holder} still points at it"
      }
      :exceeds_max_words => "the larger frame doesn't fit in the machine's max_words"
      :missing_argument(name) => "{name} is a new parameter, and it has no argument in this frame"
      :changes_scope(name) =>
        "{name} now names another variable, and this frame may read it before storing to it"
    }
  }
}

Holder is Shown {
  fn text(self) -> Text {
    match self {
      :variable(location) => "{location}"
      :operand(depth) => "an operand in frame {depth}"
    }
  }
}
