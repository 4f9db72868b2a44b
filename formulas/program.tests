import ../numbers/helpers { number }

fn Program.emit(edit self, operation: Operation, guard: Guard? = none) -> NodeId {
  @add(Node { operation, guard, line: @nodes.size + 1 })
}

fn with_input(max_digits: Size) -> Program {
  var program = Program.new(max_digits)
  _ = program.add_input(Input { name: "x", field: Field.decimal(3, 0) }, 1)
  program
}

test "a division by zero spoils what reads it, and nothing else" {
  var program = with_input(100)
  quotient = program.emit(:binary(:divide, 0, 0))
  spoiled = program.emit(:unary(:negate, quotient))
  other = program.emit(:unary(:negate, 0))
  outcomes = program.run([number("0")])
  expect outcomes[spoiled] is :divided_by_zero and outcomes[other] == :number(number("0"))
  expect program.run([number("7")])[spoiled] == :number(number("-1"))
}

test "only the branch that's taken is worked out" {
  var program = with_input(100)
  zero = program.emit(:constant(number("0")))
  condition = program.emit(:compare(Relation { above: true }, 0, zero))
  quotient = program.emit(:binary(:divide, 0, 0), Guard { condition, is_true: true })
  choice = program.emit(:choose(condition, quotient, zero))
  outcomes = program.run([number("0")])
  expect outcomes[quotient] is :skipped and outcomes[choice] == :number(number("0"))
  expect program.run([number("7")])[choice] == :number(number("1"))
}

test "a run stops before its numbers fill the memory" {
  var program = with_input(100)
  for id in 0..60 { _ = program.emit(:binary(:multiply, id, id)) }
  expect program.run([number("10")]) fails TooManyDigits { line: 8, max_digits: 100 }
}
