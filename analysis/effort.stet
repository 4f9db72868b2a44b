// Effort is counted in operations on short numbers. A longer number counts as several.

// A number is stored and worked on in 64-bit words, and one of those holds about this many digits.
const digits_per_word = 20

// Returns about what one operation costs, on numbers with so many digits.
pub fn cost_of_length(digits: Int) -> Int { 1 + digits / digits_per_word }
