// Random models with enough inputs for chains and separate groups of ties. What each example has to
// list is worked out from the words in README.md, as the model is written.

import random

import willfit { Hazard }

import ./common { model_of }
import ./plain { pick }

const declared: List<Text> = ["u", "d", "x", "a", "m", "c", "k", "b"]

// A formula or a condition, and the inputs that it depends on.
data Written { text: Text, inputs: Set<Text> }

fn joined(left: Written, symbol: Str, right: Written) -> Written {
  Written { text: "({left.text} {symbol} {right.text})", inputs: left.inputs.union(right.inputs) }
}

fn any_formula(edit rng: random.Rng, terms: [Written]) -> Written {
  (a, b) = (pick(edit rng, terms), pick(edit rng, terms))
  match rng.below(8) {
    0 | 1 => joined(a, pick(edit rng, ["+", "-", "*", "/"]), b)
    2 => {
      condition = joined(a, "<", pick(edit rng, terms))
      Written {
        text: "(if {condition.text} then {b.text} + 1 else 2 * 2)",
        inputs: condition.inputs.union(b.inputs),
      }
    }
    else => a
  }
}

fn any_condition(edit rng: random.Rng, terms: [Written]) -> Written {
  symbol = pick(edit rng, ["<", "<=", "!=", ">"])
  compared = joined(any_formula(edit rng, terms), symbol, pick(edit rng, terms))
  if rng.below(6) > 0 { return compared }
  joined(compared, pick(edit rng, ["and", "or"]), any_condition(edit rng, terms))
}

fn tied_to(inputs: Set<Text>, requirements: [Written]) -> List<Text> {
  var tied = copy inputs
  for _ in requirements {
    for requirement in requirements {
      if requirement.inputs.any(name => tied.has(name)) { tied.add_all(requirement.inputs) }
    }
  }

  declared.filter(name => tied.has(name))
}

test "an example lists just its target's inputs and those that are tied to them" (seed: u32) {
  var rng = random.new(seed)
  var lines = declared.map(name => "input {name}: 0 to 9 scale 0") + ["let cap = 2 * 3"]
  var terms = declared.map(name => Written { text: name, inputs: Set.of([name]) })
  for text in ["4", "cap", "cap", "cap"] { terms.push(Written { text, inputs: Set() }) }

  var requirements = List<Written>(), targets = List<Written>()
  for n in 0..12 {
    kind = rng.below(3)
    if kind == 0 {
      condition = any_condition(edit rng, terms)
      lines.push("require r{n}: {condition.text}")
      requirements.push(condition)
      continue
    }

    formula = any_formula(edit rng, terms)
    lines.push(
      "{if kind == 1 { "let v{n}" } else { "target v{n}: 1 to 3 scale 0" }} = {formula.text}"
    )
    terms.push(Written { ..formula, text: "v{n}" })
    if kind == 2 { targets.push(formula) }
  }

  model = model_of(lines.join("\n"))
  for at, target in model.analyze(effort: 5000).targets {
    for hazard in Hazard.all {
      :shown(example) = target.finding(hazard) else continue
      expect example.inputs.keys() == tied_to(targets[at].inputs, requirements)
      expect model.replay(example).targets[at].hazards.has(hazard)
    }
  }
}
