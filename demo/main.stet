// Checks an invoice's formulas, and then replays each failure that was found.
import willfit { Hazard, Model }

const invoice: Str = """
  input price: 0 to 999.9999 scale 4
  input quantity: 0 to 500 scale 0

  target gross: decimal(7, 2) = price * quantity
  let discount = if quantity >= 100 then round(gross * 0.05, 2, down) else 0
  target net: 0 to 999999.99 scale 2 = round(gross - discount, 2, half_up)
  target each: decimal(6, 2) = round(net / quantity, 2, half_even)
  """

fn main() {
  model = Model.parse(invoice)
  report = model.analyze()
  Console.print("{report}")

  for at, target in report.targets {
    for hazard in Hazard.all {
      :shown(example) = target.finding(hazard) else continue
      stored = model.replay(example).targets[at]
      Console.print("Replayed {target.name}: {stored.hazards.map(each => each.name).join(" and ")}")
    }
  }
}
