// What drive prints: how the battery fares on each step of a trip, and the verdict.
import ../battery { Level, Outcome }
import ../network { Network }
import ../trip { Step }
import ./numbers { metres, thousandths, watt_hours_rounded_down, watt_hours_rounded_up }

// Writes a row of CSV for each step.
pub fn write_rows<E>(steps: [Step], levels: [Level], network: Network, print: fn([u8]) fails E)
    fails E {
  require steps.size == levels.size

  print("road,junction,distance_m,lowest_wh,charge_wh\n")
  var distance = 0
  for i, step in steps {
    if step.action is :drive(leg) {
      distance += network.roads[leg.road].profile.finish().distance
    }

    print("{road_name(step, network)},{network.junctions[step.junction].id},{metres(distance)},")
    level = levels[i]
    print("{watt_hours_rounded_down(level.lowest)},{watt_hours_rounded_down(level.charge)}\n")
  }
}

// `held_back` is in nanowatt-hours.
pub fn verdict(steps: [Step], outcome: Outcome, held_back: i128, network: Network) -> Text {
  lowest = watt_hours_rounded_down(outcome.levels[outcome.lowest_road].lowest)
  var lines: List<Text> = [
    "lowest charge: {lowest} Wh, on road {road_name(steps[outcome.lowest_road], network)}",
    match outcome.needed {
      some(needed) => "needs {thousandths(needed)} Wh at the start"
      none => "no starting charge is enough"
    },
  ]

  if outcome.first_failure is some(i) {
    lines.push("below the reserve on road {road_name(steps[i], network)}, line {steps[i].line}")
  }

  if held_back > 0 {
    advice = "pack for this truck to count more of it"
    lines.push("held back {watt_hours_rounded_up(held_back)} Wh of recovery: {advice}")
  }

  lines.join("\n")
}

fn road_name(step: Step, network: Network) -> Text {
  match step.action {
    :drive(leg) => "{network.roads[leg.road].id}"
    :charge(_) => "charge"
  }
}
