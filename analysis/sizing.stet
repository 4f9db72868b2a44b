// Recommends fields that are large enough.

import ../numbers/field { Field }
import ../numbers/number { Number }
import ../numbers/range { Range }
import ./bounds { Bounds }

// The size of a signed decimal field. As in SQL, its digits include those after the point.
pub data FieldSize { digits: Size, scale: Size }

pub FieldSize is Shown {
  fn text(self) -> Text { "decimal({@digits}, {@scale})" }
}

pub fn FieldSize.field(self) -> Field { Field.decimal(@digits, @scale) }

// Returns a size that holds every result as it is, and has at least `min_scale` places. Returns
// none if a result's digits may never end.
pub fn exact_size(bounds: Bounds, min_scale: Size) -> FieldSize? {
  x = bounds.number else return smallest_size(min_scale)
  places = try (try x.range.step()).places()
  size_for(x.range, max(places, min_scale))
}

// Returns a size that holds every result once it's rounded to `scale` places, in any mode.
pub fn rounded_size(bounds: Bounds, scale: Size) -> FieldSize {
  x = bounds.number else return smallest_size(scale)
  size_for(x.range, scale)
}

fn smallest_size(scale: Size) -> FieldSize { FieldSize { digits: max(scale, 1), scale } }

fn size_for(range: Range, scale: Size) -> FieldSize {
  // Rounding can add a digit, as when 9.999 becomes 10.00.
  largest = range.magnitude().round_to(Number.unit(scale), :ceiling)
  FieldSize { digits: max(largest.whole_digits() + scale, 1), scale }
}
