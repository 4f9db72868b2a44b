// What's known about one node, over all the runs that reach it.

import ../formulas/hazard { Hazard }
import ../formulas/program { Binary, Relation, Unary }
import ../numbers/field { Field }
import ../numbers/range { Range, Unbounded }
import ./estimate { Estimate }

// The defaults describe a node that's never reached.
pub data Bounds {
  number: Estimate? = none,  // none if it never gives a number
  may_be_true: Bool = false,
  may_be_false: Bool = false,
  may_divide_by_zero: Bool = false,
}

pub fn Bounds.may_be(self, is_true: Bool) -> Bool {
  if is_true { @may_be_true } else { @may_be_false }
}

// Whether rounding may have changed the number.
pub fn Bounds.may_be_rounded(self) -> Bool {
  @number is some(x) and not (x.error is some(error) and error.is_zero())
}

// Whether no outcome within these bounds has the hazard, when it's stored in the field.
pub fn Bounds.rules_out(self, hazard: Hazard, field: Field) -> Bool {
  match hazard {
    :overflow => @number is not some(x) or (field.spans(x.range.low) and field.spans(x.range.high))
    :rounding => @number is not some(x) or x.range.is_multiple_of(field.step())
    :division_by_zero => not @may_divide_by_zero
  }
}

// Returns about how many digits the node's numbers have.
pub fn Bounds.length(self) -> Int {
  x = @number else return 0
  max(
    max(x.range.low.length(), x.range.high.length()),
    x.range.grain.map(grain => grain.length()) else 0,
  )
}

// Allows whatever either allows.
pub fn Bounds.join(self, other: Bounds) -> Bounds {
  Bounds {
    number: estimate.join(@number, other.number),
    may_be_true: @may_be_true or other.may_be_true,
    may_be_false: @may_be_false or other.may_be_false,
    may_divide_by_zero: @may_divide_by_zero or other.may_divide_by_zero,
  }
}

// Allows only what both allow.
pub fn Bounds.meet(self, other: Bounds) -> Bounds {
  Bounds {
    number: if @number is some(x) and other.number is some(y) { x.meet(y) } else { none },
    may_be_true: @may_be_true and other.may_be_true,
    may_be_false: @may_be_false and other.may_be_false,
    may_divide_by_zero: @may_divide_by_zero and other.may_divide_by_zero,
  }
}

pub fn Bounds.unary(self, unary: Unary) -> Bounds {
  x = @number else return Bounds { may_divide_by_zero: @may_divide_by_zero }
  Bounds { number: x.unary(unary), may_divide_by_zero: @may_divide_by_zero }
}

pub fn Bounds.binary(self, binary: Binary, other: Bounds) -> Bounds fails Unbounded {
  may_divide_by_zero = @may_divide_by_zero or other.may_divide_by_zero
  x = @number else return Bounds { may_divide_by_zero }
  y = other.number else return Bounds { may_divide_by_zero }
  Bounds {
    number: x.binary(binary, y),
    may_divide_by_zero: may_divide_by_zero or (binary is :divide and y.range.may_be_zero()),
  }
}

pub fn Bounds.compare(self, relation: Relation, other: Bounds) -> Bounds {
  may_divide_by_zero = @may_divide_by_zero or other.may_divide_by_zero
  x = @number else return Bounds { may_divide_by_zero }
  y = other.number else return Bounds { may_divide_by_zero }
  Bounds {
    may_be_true: related(x.range, relation, y.range) is not none,
    may_be_false: related(x.range, relation.opposite(), y.range) is not none,
    may_divide_by_zero,
  }
}

// Returns the part of `x` that may be in this relation to some number in `y`.
pub fn related(x: Range, relation: Relation, y: Range) -> Range? {
  match (relation.below, relation.equal, relation.above) {
    (false, false, false) => none
    (true, false, false) => x.below(y.high)
    (true, true, false) => x.at_most(y.high)
    (false, false, true) => x.above(y.low)
    (false, true, true) => x.at_least(y.low)
    (false, true, false) => x.within(y)
    (true, false, true) => range.join(x.below(y.high), x.above(y.low))
    (true, true, true) => x
  }
}

pub fn Bounds.opposite(self) -> Bounds {
  Bounds {
    may_be_true: @may_be_false,
    may_be_false: @may_be_true,
    may_divide_by_zero: @may_divide_by_zero,
  }
}

// `other` is only worked out where this is true.
pub fn Bounds.both(self, other: Bounds) -> Bounds {
  Bounds {
    may_be_true: @may_be_true and other.may_be_true,
    may_be_false: @may_be_false or (@may_be_true and other.may_be_false),
    may_divide_by_zero: @may_divide_by_zero or (@may_be_true and other.may_divide_by_zero),
  }
}
