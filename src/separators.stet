// Cutting one cell into two, and joining them again.
import ./values { Cell }

pub type Separator = Text where 1 <= it.size <= 16, "must have 1 to 16 bytes"

pub data Parts { head: Cell, tail: Cell }

// Cuts at the first separator. If there isn't one, the tail is null and not empty, which keeps
// "Ann" apart from "Ann ".
pub fn cut(whole: Cell, separator: Separator) -> Parts {
  Parts { head: head_of(whole, separator), tail: tail_of(whole, separator) }
}

pub fn head_of(whole: Cell, separator: Separator) -> Cell {
  some(:text(text)) = whole else return whole
  :text(text.cut_text(separator).0)
}

pub fn tail_of(whole: Cell, separator: Separator) -> Cell {
  some(:text(text)) = whole else return none
  :text(try text.cut_text(separator).1)
}

// Some parts are lost by this, as when the head contains the separator. `Crossing.accepts` finds
// those.
pub fn join(parts: Parts, separator: Separator) -> Cell {
  match (parts.head, parts.tail) {
    (some(:text(head)), some(:text(tail))) => :text("{head}{separator}{tail}")
    else => parts.head
  }
}

// Any value can be split without losing anything.
pub proof fn join_undoes_cut(whole: Cell, separator: Separator) {
  claim join(cut(whole, separator), separator) == whole
}

expect cut(:text("a b c"), " ") == Parts { head: :text("a"), tail: :text("b c") }
expect cut(:text("a, "), ", ") == Parts { head: :text("a"), tail: :text("") }
expect cut(:text("a"), " ") == Parts { head: :text("a"), tail: none }
expect cut(none, " ") == Parts { head: none, tail: none }
