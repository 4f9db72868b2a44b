// Writes a report for people to read.

import unicode

import ../formulas/hazard { Hazard, occurs, suffers }
import ../numbers/field { Field }
import ../numbers/number { Number }
import ./example { Example }
import ./feasibility { Feasibility }
import ./report { Report, Requirement, Target, Value }

// A number with more places than this is rounded, in whichever direction keeps the report true.
const shown_places = 12

pub fn report_text(report: Report) -> Text {
  var rows: List<List<Text>> = [["line", "value", "low", "high", "step", "error"]]
  for value in report.values { rows.push(row_of(value)) }
  var text = unicode.format_table(rows, [:right, :left, :right, :right, :right, :right])
  if report.feasibility is some(found) {
    text.add("\n{requirements_text(report.requirements, found)}")
  }

  for target in report.targets { text.add("\n{target_text(target)}") }
  if report.targets.is_empty() { text.add("\nno targets to check\n") }
  text
}

fn requirements_text(requirements: [Requirement], feasibility: Feasibility) -> Text {
  found: Text = match feasibility {
    :met(example) => "met{causes_text(example)}"
    :impossible => "no inputs meet the requirements"
    :open => "no inputs were found that meet the requirements"
  }

  "{requirements.map(own => "requires {own.name}: {own.condition}\n").join("")}{found}\n"
}

fn row_of(value: Value) -> List<Text> {
  var row: List<Text> = ["{value.line}", value.name else "  {value.formula}"]
  if value.range is some(range) {
    step = if range.step is some(known) and is_short(known) { "{known}" } else { "-" }
    error = if value.rounding_error is some(known) { bound(known, :ceiling) } else { "unknown" }
    low = if range.low is some(known) { bound(known, :floor) } else { "-" }
    high = if range.high is some(known) { bound(known, :ceiling) } else { "-" }
    row.extend([low, high, step, error])
  } else {
    row.extend(["-", "-", "-", "-"])
  }

  var notes = List<Text>()
  if value.range is none and not value.may_divide_by_zero { notes.push("never reached") }
  if value.is_unbounded() { notes.push("unbounded") }
  if value.may_divide_by_zero { notes.push("may divide by zero") }
  if value.may_change_branch { notes.push("rounding may change a branch") }
  if not notes.is_empty() { row.push(notes.join(", ")) }
  row
}

fn is_short(number: Number) -> Bool { number.is_multiple_of(Number.unit(shown_places)) }

fn bound(number: Number, mode: Round) -> Text {
  "{number.round_to(Number.unit(shown_places), mode)}"
}

table Wording | hazard: Hazard    | shown: Str        | possible: Str {
  overflow    | :overflow         | "overflows"       | "may overflow"
  rounding    | :rounding         | "needs rounding"  | "may need rounding"
  division    | :division_by_zero | "divides by zero" | "may divide by zero"
}

pub fn target_text(target: Target) -> Text {
  verdict = match target.verdict() {
    :safe => if target.is_exact() { "safe and exact" } else { "safe" }
    :possibly_unsafe => "possibly unsafe"
    :shown_to_fail => "shown to fail"
  }

  var text = "{target.name} ({target.field}): {verdict}\n"
  for wording in Wording.all {
    match target.finding(wording.hazard) {
      :ruled_out => {}
      :possible => text.add("  {wording.possible}, but no example was found\n")
      :shown(example) => {
        giving = example.result.map(x => ", giving {result_text(x, wording.hazard, target.field)}")
        text.add("  {wording.shown}{causes_text(example)}{giving else ""}\n")
      }
    }
  }

  text + "  {advice(target)}\n"
}

fn causes_text(example: Example) -> Text {
  values = example.inputs.map((name, value) => "{name} = {value}")
  if values.is_empty() { "" } else { " when {values.join(", ")}" }
}

// A chain of products that's never rounded can have thousands of places.
fn result_text(result: Number, hazard: Hazard, field: Field) -> Text {
  if is_short(result) or result.length() <= 30 { return "{result}" }
  shown = shortened(result, hazard, field)
  if shown == result { "{shown}" } else { "about {shown}" }
}

// Rounds a result to `shown_places`, or to as many more as it takes to keep its failure.
fn shortened(exact: Number, hazard: Hazard, field: Field) -> Number {
  claim if suffers(hazard, field, :number(exact)) { suffers(hazard, field, :number(result)) }

  // A caller can build a Target whose example doesn't fail.
  has_hazard = occurs(hazard, field, :number(exact))
  var places = shown_places
  if has_hazard and hazard is :rounding { places = max(places, field.scale + 1) }
  loop {
    rounded = exact.round_to(Number.unit(places), :half_even)
    if not has_hazard or occurs(hazard, field, :number(rounded)) { return rounded }

    // The places before the first digit of what was lost would give the same number.
    places = max(places + 1, exact.sub(rounded).inverse().whole_digits() - 1)
  }
}

fn advice(target: Target) -> Text {
  rounded = target.recommended_if_rounded else return "no size can be recommended"
  exact = target.recommended else return "{rounded} holds every result, once it's rounded"
  if exact == rounded { return "{exact} holds every result" }
  "{exact} holds every result, or {rounded} once it's rounded"
}
