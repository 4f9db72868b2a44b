// Writes a random model as a person might: with few brackets, and with any spacing and comments.
// How tightly each operator binds is taken from NOTES.md, and not from the parser.

import random

import ./plain { Condition, Formula, Sample, Span, pick }

pub fn source_of(sample: Sample) -> Text {
  var writer = Writer { rng: random.new(sample.seed) }
  for (name, field) in [("a", sample.a), ("b", sample.b)] {
    writer.tokens(["input", name, ":"])
    writer.field(field)
  }

  for at in 0..=sample.statements.size {
    for rule in sample.rules_after(at) {
      writer.tokens(["require", rule.name, ":"])
      writer.condition(rule.condition, :either, true)
    }

    statement = sample.statements.get(at) else break
    if statement.field is some(field) {
      writer.tokens(["target", statement.name, ":"])
      writer.field(field)
    } else {
      writer.tokens(["let", statement.name])
    }

    writer.token("=")
    writer.whole(statement.formula)
  }

  take writer.text
}

// From the loosest to the tightest.
type Binding = either | both | negation | comparison | sum | product | sign

type Writer { rng: random.Rng, text: Text = "" }

const gaps: List<Text> = ["", "", "", " ", " ", " ", "\t", "\n", "\r\n  ", "# + (1 é #\n"]
const symbols = ascii_set("+-*/<=>!(),:")

fn Writer.token(edit self, token: Str) {
  gap = pick(edit @rng, gaps)
  are_both_words =
    @text.bytes.last() is some(last) and not symbols.has(last) and not symbols.has(token[0])
  @text.add(if gap.is_empty() and are_both_words { " " } else { gap })
  @text.add(token)
}

fn Writer.tokens(edit self, tokens: [Str]) {
  for token in tokens { @token(token) }
}

fn Writer.field(edit self, span: Span) {
  digits = "{span.high}".size
  if span.low == -span.high and "{span.high}" == "9".repeat(digits) and digits >= span.scale {
    @tokens(["decimal", "(", "{digits}", ",", "{span.scale}", ")"])
  } else {
    @tokens(["{span.at(span.low)}", "to", "{span.at(span.high)}", "scale", "{span.scale}"])
  }
}

// Writes a formula that a keyword, a comma or a bracket will end.
fn Writer.whole(edit self, formula: Formula) { @formula(formula, :either, true) }

// Brackets go around what binds less tightly than `least`, and around an `if` that's followed by an
// operator, which its `else` would take in. Now and then there are some that aren't needed.
fn Writer.formula(edit self, formula: Formula, least: Binding, is_last: Bool) {
  needs_brackets = match formula {
    :pair("+" | "-", _, _) => Int(least) > Int(Binding.sum)
    :pair("*" | "/", _, _) => Int(least) > Int(Binding.product)
    :choice(_, _, _) => not is_last
    else => false
  }

  if needs_brackets or @rng.below(12) == 0 {
    @token("(")
    @whole(formula)
    @token(")")
    return
  }

  match formula {
    :literal(text) | :name(text) => @token(text)
    :call("-", a) => {
      @token("-")
      @formula(a, :sign, is_last)
    }
    :call(function, a) => {
      @tokens([function, "("])
      @whole(a)
      @token(")")
    }
    :pair(function, a, b) if function is "min" | "max" => {
      @tokens([function, "("])
      @whole(a)
      @token(",")
      @whole(b)
      @token(")")
    }
    :pair(symbol, a, b) => {
      is_sum = symbol is "+" | "-"
      @formula(a, if is_sum { :sum } else { :product }, false)
      @token(symbol)
      @formula(b, if is_sum { :product } else { :sign }, is_last)
    }
    :rounded(a, places, mode) => {
      @tokens(["round", "("])
      @whole(a)
      @tokens([",", "{places}", ",", mode.name, ")"])
    }
    :choice(condition, a, b) => {
      @token("if")
      @condition(condition, :either, true)
      @token("then")
      @whole(a)
      @token("else")
      @whole(b)
    }
  }
}

fn Writer.condition(edit self, condition: Condition, least: Binding, is_last: Bool) {
  own: Binding = match condition {
    :joined("or", _, _) => :either
    :joined(_, _, _) => :both
    :negated(_) => :negation
    :compared(_, _, _) => :comparison
  }

  if Int(least) > Int(own) or @rng.below(12) == 0 {
    @token("(")
    @condition(condition, :either, true)
    @token(")")
    return
  }

  match condition {
    :joined(word, a, b) => {
      @condition(a, own, false)
      @token(word)
      @condition(b, if own is :either { :both } else { :negation }, is_last)
    }
    :negated(a) => {
      @token("not")
      @condition(a, :negation, is_last)
    }
    :compared(symbol, a, b) => {
      @formula(a, :sum, false)
      @token(symbol)
      @formula(b, :sum, is_last)
    }
  }
}
