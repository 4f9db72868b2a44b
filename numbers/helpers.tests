import ./number { Number }

// Reads a decimal or a fraction, such as "1.25" or "-2/3".
pub fn number(text: Str) -> Number {
  (top, bottom) = text.cut('/')
  dividend = Number.read(top) else panic("not a number: {text}")
  divisor = Number.read(bottom else "1") else panic("not a number: {text}")
  dividend.div(divisor) else panic("not a number: {text}")
}

// A fraction that's small enough to check with plain Ints.
pub data Small { top: i8, bottom: u8 } where bottom > 0

pub fn Small.number(self) -> Number { number("{@top}/{@bottom}") }
