// Parts of a model that share no input have no effect on each other's verdicts.

import willfit { Report }

import ./requirements { example_of, model_of }

fn repeated(count: Size, line: fn(Int) -> Text) -> Text { List.filled_by(count, line).join("\n") }

// Returns how a report labels each target.
fn labels(report: Report) -> List<Text> {
  report.targets.map(target => "{"{target}".lines()[0].cut_text("): ").1 else ""}")
}

// Few values of net give a gross of whole cents.
fn taxed(rate: Str) -> Text {
  records = repeated(2, n => """
    input net{n}: 10.01 to 9999.99 scale 2; input gross{n}: MONEY
    require taxed{n}: gross{n} == net{n} * {rate}
    """)

  "{records}; target t: decimal(7, 2) = net0"
}

const small: Str = "target small: decimal(5, 2) = gross0"

test "a rate that's worked out from plain numbers can be named" {
  text = "let rate = 1 + 8.25 / 100; {taxed("rate")}"
  report = model_of(text).analyze()
  expect report.feasibility is some(:met(_)) and report.is_safe()
  expect labels(report) == ["safe and exact"]
  expect example_of("{text}; {small}", :overflow).keys() == ["net0", "gross0"]
}

test "many records can read one such rate" {
  records = repeated(each(4, 300), n => """
    input net{n}: 1 to 99999.99 scale 2; input tax{n}: MONEY
    require taxed{n}: tax{n} == round(net{n} * vat, 2, half_up)
    target rest{n}: MONEY = net{n} - tax{n}
    """)

  expect model_of("let vat = 21 / 100; {records}").analyze().is_safe()
}
