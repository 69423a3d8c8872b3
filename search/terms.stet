// What a search asks of its hits: where they may be cut, and what they have to score.

import ./rows { Cuts }
import ./scores { Price, ThresholdScore, Toll, one_bit }

// A hit's beginning is cut if its run lacks the profile's first position, and its end is cut if the
// run lacks the last.
pub type SearchKind =
  | whole     // No hit is cut.
  | ends      // A beginning may be cut at the sequence's first symbol, and an end at its last.
  | anywhere  // Any hit may be cut, at either end or both.

pub data Terms { kind: SearchKind, threshold: ThresholdScore }

// What every hit pays, cut or not. At their own price, cuts can double the odds of a chance hit at
// each of its two ends, and this makes up for that.
pub fn Terms.hit_price(self) -> Price {
  match @kind {
    :whole => 0
    :ends | :anywhere => 2 * one_bit
  }
}

pub fn Terms.toll(self) -> Toll { @threshold + @hit_price() }

// Returns the cuts that are allowed at the symbol at `at`, in a sequence of this size.
pub fn Terms.cuts_at(self, at: Size, size: Size) -> Cuts {
  claim result == @allowed_cuts(at, size)

  match @kind {
    :whole => Cuts {}
    :ends => Cuts { beginning: at == 0, end: at == size - 1 }
    :anywhere => Cuts { beginning: true, end: true }
  }
}

pub spec fn Terms.allowed_cuts(self, at: Int, size: Int) -> Cuts {
  Cuts {
    beginning: @kind == :anywhere or (@kind == :ends and at == 0),
    end: @kind == :anywhere or (@kind == :ends and at == size - 1),
  }
}
