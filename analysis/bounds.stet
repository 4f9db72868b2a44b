// What's known about one node, over all the runs that reach it.

import ../formulas/hazard { Hazard, suffers }
import ../formulas/meaning { relates }
import ../formulas/program { Binary, Outcome, Relation, Unary }
import ../numbers/extent { Extent, Spacing }
import ../numbers/field { Field }
import ../numbers/number { Number }
import ../numbers/range { Range }
import ../numbers/ratio { Ratio }
import ./estimate { Estimate }

// The defaults describe a node that's never reached.
pub data Bounds {
  number: Estimate? = none,  // none if it never gives a number
  may_be_true: Bool = false,
  may_be_false: Bool = false,
  may_divide_by_zero: Bool = false,
}

// Whether the bounds are right about an outcome, whose number with no rounding would be `exact`.
pub spec fn Bounds.allows(self, outcome: Outcome, exact: Ratio?) -> Bool {
  match outcome {
    :number(x) => estimate.covers(@number, x.value(), exact)
    :truth(is_true) => if is_true { @may_be_true } else { @may_be_false }
    :divided_by_zero => @may_divide_by_zero
    :skipped => true
  }
}

pub fn Bounds.may_be(self, is_true: Bool) -> Bool {
  if is_true { @may_be_true } else { @may_be_false }
}

pub fn Bounds.is_surely(self, is_true: Bool) -> Bool {
  not @may_be(not is_true) and not @may_divide_by_zero
}

pub fn Bounds.may_be_zero(self) -> Bool { @number is some(x) and x.extent.may_be_zero() }

// Returns the node's number, if it can only give one.
pub fn Bounds.only_number(self) -> Number? {
  claim every x: Ratio, u: Ratio? {
    if estimate.covers(@number, x, u) and result is some(only) { x.equal_to(only.value()) }
  }

  :bounded(range) = (try @number).extent else return none
  if range.is_point() { range.low } else { none }
}

pub fn Bounds.is_unbounded(self) -> Bool { @number is some(x) and x.extent is :unbounded(_) }

// Whether rounding may have changed the number.
pub fn Bounds.may_be_rounded(self) -> Bool {
  claim every x: Ratio, u: Ratio? {
    if not result and estimate.covers(@number, x, u) { u is some(exact) and exact.equal_to(x) }
  }

  @number is some(x) and not (x.error is some(error) and error.is_zero())
}

// Whether no outcome within these bounds has the hazard, when it's stored in the field.
pub fn Bounds.rules_out(self, hazard: Hazard, field: Field) -> Bool {
  claim every outcome: Outcome, u: Ratio? {
    if result and @allows(outcome, u) { not suffers(hazard, field, outcome) }
  }

  match hazard {
    :overflow => @number is not some(x)
      or (x.extent is :bounded(range) and field.spans(range.low) and field.spans(range.high))
    :rounding => @number is not some(x) or x.extent.is_multiple_of(field.step())
    :division_by_zero => not @may_divide_by_zero
  }
}

// Returns about how many digits the node's numbers have.
pub fn Bounds.length(self) -> Int {
  x = @number else return 0
  x.extent.length()
}

// Allows whatever either allows.
pub fn Bounds.join(self, other: Bounds) -> Bounds {
  claim every outcome: Outcome, u: Ratio? {
    if @allows(outcome, u) or other.allows(outcome, u) { result.allows(outcome, u) }
  }

  Bounds {
    number: estimate.join(@number, other.number),
    may_be_true: @may_be_true or other.may_be_true,
    may_be_false: @may_be_false or other.may_be_false,
    may_divide_by_zero: @may_divide_by_zero or other.may_divide_by_zero,
  }
}

// Allows only what both allow.
pub fn Bounds.meet(self, other: Bounds) -> Bounds {
  claim every outcome: Outcome, u: Ratio? {
    if @allows(outcome, u) and other.allows(outcome, u) { result.allows(outcome, u) }
  }

  claim if result.is_unbounded() { @is_unbounded() }

  Bounds {
    number: if @number is some(x) and other.number is some(y) { x.meet(y) } else { none },
    may_be_true: @may_be_true and other.may_be_true,
    may_be_false: @may_be_false and other.may_be_false,
    may_divide_by_zero: @may_divide_by_zero and other.may_divide_by_zero,
  }
}

pub fn Bounds.without_zero(self) -> Bounds {
  claim every outcome: Outcome, u: Ratio? {
    if @allows(outcome, u) and (outcome is not :number(x) or x.value().top != 0) {
      result.allows(outcome, u)
    }
  }

  x = @number else return self
  zero = Extent.bounded(Range.point(Number.from_int(0)))
  @with_extent(related(x.extent, Relation { below: true, above: true }, zero))
}

// Returns the same bounds, with another extent that holds every number.
pub fn Bounds.with_extent(self, take other: Extent?) -> Bounds {
  claim every outcome: Outcome, u: Ratio? {
    if @allows(outcome, u) and (outcome is not :number(x) or extent.covers(old other, x.value())) {
      result.allows(outcome, u)
    }
  }

  x = @number else return self
  Bounds { ..self, number: other.map(part => Estimate { extent: part, error: x.error }) }
}

// Returns bounds for the numbers that are at most `limit`, and for those above it.
pub fn Bounds.cut_at(self, limit: Number) -> (Bounds, Bounds) {
  claim every outcome: Outcome, u: Ratio? {
    if @allows(outcome, u) { result.0.allows(outcome, u) or result.1.allows(outcome, u) }
  }

  x = @number else return (self, self)
  :bounded(range) = x.extent else return (self, self)
  (
    Bounds {
      ..self,
      number: range.at_most(limit).map(part => Estimate { extent: :bounded(part), error: x.error }),
    },
    Bounds {
      ..self,
      number: range.above(limit).map(part => Estimate { extent: :bounded(part), error: x.error }),
    },
  )
}

pub fn Bounds.unary(self, unary: Unary) -> Bounds {
  claim every a: Outcome, u: Ratio?, outcome: Outcome {
    if @allows(a, u) and meaning.unary_gives(unary, a, outcome) {
      result.allows(outcome, meaning.unrounded_unary(unary, u))
    }
  }

  x = @number else return Bounds { may_divide_by_zero: @may_divide_by_zero }
  Bounds { number: x.unary(unary), may_divide_by_zero: @may_divide_by_zero }
}

pub fn Bounds.binary(self, binary: Binary, other: Bounds) -> Bounds {
  claim every a: Outcome, u: Ratio?, b: Outcome, v: Ratio?, outcome: Outcome {
    if @allows(a, u) and other.allows(b, v) and meaning.binary_gives(binary, a, b, outcome) {
      result.allows(outcome, meaning.unrounded_binary(binary, u, v))
    }
  }

  may_divide_by_zero = @may_divide_by_zero or other.may_divide_by_zero
  x = @number else return Bounds { may_divide_by_zero }
  y = other.number else return Bounds { may_divide_by_zero }
  Bounds {
    number: x.binary(binary, y),
    may_divide_by_zero: may_divide_by_zero or (binary is :divide and y.extent.may_be_zero()),
  }
}

pub fn Bounds.compare(self, relation: Relation, other: Bounds) -> Bounds {
  claim every a: Outcome, u: Ratio?, b: Outcome, v: Ratio?, outcome: Outcome {
    if @allows(a, u) and other.allows(b, v) and meaning.comparison_gives(relation, a, b, outcome) {
      result.allows(outcome, none)
    }
  }

  may_divide_by_zero = @may_divide_by_zero or other.may_divide_by_zero
  x = @number else return Bounds { may_divide_by_zero }
  y = other.number else return Bounds { may_divide_by_zero }
  Bounds {
    may_be_true: related(x.extent, relation, y.extent) is not none,
    may_be_false: related(x.extent, relation.opposite(), y.extent) is not none,
    may_divide_by_zero,
  }
}

// Returns the part of `x` that may be in this relation to some number in `y`.
pub fn related(x: Extent, relation: Relation, y: Extent) -> Extent? {
  claim every m: Ratio, n: Ratio {
    if x.has(m) and y.has(n) and relates(m, relation, n) { extent.covers(result, m) }
  }

  :bounded(limits) = y else return x
  match x {
    :bounded(range) => Extent.of(related_range(range, relation, limits))
    // With no ends to move, all that can be learned is that it isn't zero.
    :unbounded(spacing) => {
      zero = related_range(Range.point(Number.from_int(0)), relation, limits)
      :unbounded(Spacing { ..spacing, skips_zero: spacing.skips_zero or zero is none })
    }
  }
}

fn related_range(x: Range, relation: Relation, y: Range) -> Range? {
  claim every m: Ratio, n: Ratio {
    if x.has(m) and y.has(n) and relates(m, relation, n) { range.covers(result, m) }
  }

  match (relation.below, relation.equal, relation.above) {
    (false, false, false) => none
    (true, false, false) => x.below(y.high)
    (true, true, false) => x.at_most(y.high)
    (false, false, true) => x.above(y.low)
    (false, true, true) => x.at_least(y.low)
    (false, true, false) => x.within(y)
    (true, false, true) => range.join(x.below(y.high), x.above(y.low))
    (true, true, true) => x
  }
}

pub fn Bounds.opposite(self) -> Bounds {
  claim every a: Outcome, u: Ratio?, outcome: Outcome {
    if @allows(a, u) and meaning.opposite_gives(a, outcome) { result.allows(outcome, none) }
  }

  Bounds {
    may_be_true: @may_be_false,
    may_be_false: @may_be_true,
    may_divide_by_zero: @may_divide_by_zero,
  }
}

// `other` is only worked out where this is true.
pub fn Bounds.both(self, other: Bounds) -> Bounds {
  claim every a: Outcome, u: Ratio?, b: Outcome, v: Ratio?, outcome: Outcome {
    if @allows(a, u) and other.allows(b, v) and meaning.both_gives(a, b, outcome) {
      result.allows(outcome, none)
    }
  }

  Bounds {
    may_be_true: @may_be_true and other.may_be_true,
    may_be_false: @may_be_false or (@may_be_true and other.may_be_false),
    may_divide_by_zero: @may_divide_by_zero or (@may_be_true and other.may_divide_by_zero),
  }
}
