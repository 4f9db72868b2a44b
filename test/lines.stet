// Writes long models, for large.stet and for the tests in tests/.

// Joins so many pieces, each written from its number. They're lines, unless there's a `separator`.
pub fn repeated(count: Size, piece: fn(Int) -> Text, separator: Str = "\n") -> Text {
  List.filled_by(count, piece).join(separator)
}
