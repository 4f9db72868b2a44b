// What's known about one node, over all the runs that reach it.

import ../formulas/program { Binary, Relation, Unary }
import ../numbers/range { Range, Unbounded }

// The defaults describe a node that's never reached.
pub data Bounds {
  range: Range? = none,  // none if it never gives a number
  may_be_true: Bool = false,
  may_be_false: Bool = false,
  may_divide_by_zero: Bool = false,
}

pub fn Bounds.may_be(self, is_true: Bool) -> Bool {
  if is_true { @may_be_true } else { @may_be_false }
}

// Allows whatever either allows.
pub fn Bounds.join(self, other: Bounds) -> Bounds {
  Bounds {
    range: range.join(@range, other.range),
    may_be_true: @may_be_true or other.may_be_true,
    may_be_false: @may_be_false or other.may_be_false,
    may_divide_by_zero: @may_divide_by_zero or other.may_divide_by_zero,
  }
}

pub fn Bounds.unary(self, unary: Unary) -> Bounds {
  x = @range else return Bounds { may_divide_by_zero: @may_divide_by_zero }
  Bounds { range: unary_range(unary, x), may_divide_by_zero: @may_divide_by_zero }
}

fn unary_range(unary: Unary, x: Range) -> Range {
  match unary {
    :negate => x.neg()
    :abs => x.abs()
    :round(step, mode) => x.round_to(step, mode)
  }
}

pub fn Bounds.binary(self, binary: Binary, other: Bounds) -> Bounds fails Unbounded {
  may_divide_by_zero = @may_divide_by_zero or other.may_divide_by_zero
  x = @range else return Bounds { may_divide_by_zero }
  y = other.range else return Bounds { may_divide_by_zero }
  Bounds {
    range: binary_range(binary, x, y),
    may_divide_by_zero: may_divide_by_zero or (binary is :divide and y.may_be_zero()),
  }
}

fn binary_range(binary: Binary, x: Range, y: Range) -> Range? fails Unbounded {
  match binary {
    :add => x.add(y)
    :subtract => x.sub(y)
    :multiply => x.mul(y)
    :divide => x.mul(try y.inverse())
    :min => x.min(y)
    :max => x.max(y)
  }
}

pub fn Bounds.compare(self, relation: Relation, other: Bounds) -> Bounds {
  may_divide_by_zero = @may_divide_by_zero or other.may_divide_by_zero
  x = @range else return Bounds { may_divide_by_zero }
  y = other.range else return Bounds { may_divide_by_zero }
  Bounds {
    may_be_true: related(x, relation, y) is not none,
    may_be_false: related(x, relation.opposite(), y) is not none,
    may_divide_by_zero,
  }
}

// Returns the part of `x` that may be in this relation to some number in `y`.
pub fn related(x: Range, relation: Relation, y: Range) -> Range? {
  match (relation.below, relation.equal, relation.above) {
    (false, false, false) => none
    (true, false, false) => x.below(y.high)
    (true, true, false) => x.at_most(y.high)
    (false, false, true) => x.above(y.low)
    (false, true, true) => x.at_least(y.low)
    (false, true, false) => (try x.at_least(y.low)).at_most(y.high)
    (true, false, true) => range.join(x.below(y.high), x.above(y.low))
    (true, true, true) => x
  }
}

pub fn Bounds.opposite(self) -> Bounds {
  Bounds {
    may_be_true: @may_be_false,
    may_be_false: @may_be_true,
    may_divide_by_zero: @may_divide_by_zero,
  }
}

// `other` is only worked out where this is true.
pub fn Bounds.both(self, other: Bounds) -> Bounds {
  Bounds {
    may_be_true: @may_be_true and other.may_be_true,
    may_be_false: @may_be_false or (@may_be_true and other.may_be_false),
    may_divide_by_zero: @may_divide_by_zero or (@may_be_true and other.may_divide_by_zero),
  }
}
