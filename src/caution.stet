// Proves that drive is never too hopeful. A truck that drives over the original samples, from each
// to the next, always has at least the charge that's worked out from the compressed network. It
// needn't be the truck that the network was packed for.
import ./battery { Battery, Load }
import ./breakpoints { Precision }
import ./demand { Course, are_loads_of, cost_of, course_of, course_over, is_load_of, recovery_of }
import ./energy { Truck, covering_serves_any_truck, milliwatt_hour, model_energy }
import ./network { Network, stands_for }
import ./survey
import ./terrain { Point, goes_forward }
import ./trip { Step }

// The energy for the straight line from one sample to its neighbor.
spec fn energy_between(truck: Truck, from: Point, to: Point) -> Int {
  rise = to.height - from.height
  model_energy(truck, (Int(to.distance) - from.distance).abs(), max(rise, 0), max(-rise, 0))
}

// What the truck really has on a road, `passed` samples beyond the end where it had `charge`.
spec fn real_charge_on(
  samples: [Point],
  is_backward: Bool,
  passed: Int,
  charge: Int,
  truck: Truck,
  battery: Battery,
) -> Int {
  decreases max(passed, 0)

  if not (0 < passed < samples.size) { return charge }
  to = if is_backward { samples.size - 1 - passed } else { passed }
  from = if is_backward { to + 1 } else { to - 1 }
  before = real_charge_on(samples, is_backward, passed - 1, charge, truck, battery)
  min(battery.capacity * milliwatt_hour, before - energy_between(truck, samples[from], samples[to]))
}

// What it really has after these steps.
spec fn real_charge_after(
  steps: [Step],
  surveyed: [survey.Road],
  start: Int,
  truck: Truck,
  battery: Battery,
) -> Int {
  last = steps.last() else return start * milliwatt_hour
  before = real_charge_after(steps[..steps.size - 1], surveyed, start, truck, battery)
  match last.action {
    :charge(added) => min(battery.capacity * milliwatt_hour, before + added * milliwatt_hour)
    :drive(leg) => {
      road = surveyed.get(leg.road) else return before
      real_charge_on(road.samples, leg.is_backward, road.samples.size - 1, before, truck, battery)
    }
  }
}

// Whether the truck really has at least `least` as it begins step i, and at each sample on its
// road. Between two samples, the charge only rises or only falls.
spec fn really_keeps(
  least: Int,
  i: Int,
  steps: [Step],
  surveyed: [survey.Road],
  start: Int,
  truck: Truck,
  battery: Battery,
) -> Bool {
  step = steps.get(i) else return false
  before = real_charge_after(steps[..i], surveyed, start, truck, battery)
  :drive(leg) = step.action else return least <= before
  road = surveyed.get(leg.road) else return false
  every passed in 0..road.samples.size {
    least <= real_charge_on(road.samples, leg.is_backward, passed, before, truck, battery)
  }
}

// This is what network.compress claims of its result.
spec fn was_packed_from(network: Network, surveyed: [survey.Road], precision: Precision) -> Bool {
  network.roads.size == surveyed.size and every i in 0..surveyed.size {
    stands_for(network.roads[i], surveyed[i], network.junctions, precision, network.truck)
  }
}

pub proof fn no_step_is_too_hopeful(
  surveyed: [survey.Road],
  precision: Precision,
  network: Network,
  truck: Truck,
  steps: [Step],
  loads: [Load],
  battery: Battery,
  start: Int,
  i: Int,
) {
  require was_packed_from(network, surveyed, precision), are_loads_of(loads, steps, network, truck)
  require start <= battery.capacity, 0 <= i < steps.size
  claim battery.charge_after(start, loads[..i + 1])
    <= real_charge_after(steps[..i + 1], surveyed, start, truck, battery)
  claim really_keeps(battery.lowest_in(start, loads, i), i, steps, surveyed, start, truck, battery)

  // A trip that passes never goes below the reserve, even partway along a road.
  claim if battery.passes(start, loads) and steps[i].action is :drive(_) {
    really_keeps(battery.reserve * milliwatt_hour, i, steps, surveyed, start, truck, battery)
  }

  if i > 0 {
    no_step_is_too_hopeful(surveyed, precision, network, truck, steps, loads, battery, start, i - 1)
  }

  if steps[i].action is :drive(leg) {
    samples = surveyed[leg.road].samples
    estimate = battery.charge_after(start, loads[..i])
    real = real_charge_after(steps[..i], surveyed, start, truck, battery)
    packing_keeps_the_load(surveyed[leg.road], precision, network, truck, steps[i], loads[i])
    prove every passed in 0..samples.size {
      estimate - loads[i].cost
        <= real_charge_on(samples, leg.is_backward, passed, real, truck, battery)
    } by {
      part_costs_no_more_than_the_whole(samples, leg.is_backward, passed, truck)
      the_worst_order_is_a_bound(samples, leg.is_backward, passed, estimate, real, truck, battery)
    }

    the_worst_order_is_a_bound(
      samples,
      leg.is_backward,
      samples.size - 1,
      estimate,
      real,
      truck,
      battery,
    )
  }
}

// A compressed road costs at least as much as its samples, both before and after what's recovered.
proof fn packing_keeps_the_load(
  surveyed: survey.Road,
  precision: Precision,
  network: Network,
  truck: Truck,
  step: Step,
  load: Load,
) {
  require is_load_of(load, step, network, truck)
  require step.action is :drive(leg)
    and stands_for(network.roads[leg.road], surveyed, network.junctions, precision, network.truck)
  claim if step.action is :drive(leg) {
    real = course_over(surveyed.samples, 0, leg.is_backward)
    load.cost >= cost_of(truck, real)
      and load.cost - load.recovery >= cost_of(truck, real) - recovery_of(truck, real)
  }

  if step.action is :drive(leg) and course_of(leg, network) is some(coded) {
    real = course_over(surveyed.samples, 0, leg.is_backward)

    // This is what packing promised, in the direction that's driven.
    prove model_energy(network.truck, coded.length, coded.climb, coded.descent)
      >= model_energy(network.truck, real.length, real.climb, real.descent)

    covering_serves_any_truck(
      truck,
      network.truck,
      (coded.climb, coded.descent),
      (real.climb, real.descent),
    )
  }
}

// The drive over the samples that the truck has passed.
spec fn course_so_far(samples: [Point], is_backward: Bool, passed: Int) -> Course {
  if not (0 <= passed < samples.size) { return Course { length: 0, climb: 0, descent: 0 } }
  if not is_backward { return course_over(samples[..passed + 1], 0, false) }
  whole = course_over(samples, 0, true)
  ahead = course_over(samples[..samples.size - passed], 0, true)
  Course {
    length: whole.length - ahead.length,
    climb: whole.climb - ahead.climb,
    descent: whole.descent - ahead.descent,
  }
}

// Each sample adds just the straight line that leads to it.
proof fn one_more_sample(samples: [Point], is_backward: Bool, passed: Int) {
  require goes_forward(samples), 0 < passed < samples.size
  claim {
    to = if is_backward { samples.size - 1 - passed } else { passed }
    from = if is_backward { to + 1 } else { to - 1 }
    rise = samples[to].height - samples[from].height
    before = course_so_far(samples, is_backward, passed - 1)
    course_so_far(samples, is_backward, passed) == Course {
      length: before.length + (Int(samples[to].distance) - samples[from].distance).abs(),
      climb: before.climb + max(rise, 0),
      descent: before.descent + max(-rise, 0),
    }
  }
}

// However a road's climbs and descents are really ordered, the truck does no worse than if it had
// recovered first, up to a full battery, and then paid for everything.
proof fn the_worst_order_is_a_bound(
  samples: [Point],
  is_backward: Bool,
  passed: Int,
  estimate: Int,
  real: Int,
  truck: Truck,
  battery: Battery,
) {
  require goes_forward(samples), 0 <= passed < samples.size
  require estimate <= real, estimate <= battery.capacity * milliwatt_hour
  claim recovery_of(truck, course_so_far(samples, is_backward, passed)) >= 0
  claim real_charge_on(samples, is_backward, passed, real, truck, battery)
    >= min(
      battery.capacity * milliwatt_hour,
      estimate + recovery_of(truck, course_so_far(samples, is_backward, passed)),
    ) - cost_of(truck, course_so_far(samples, is_backward, passed))

  if passed > 0 {
    one_more_sample(samples, is_backward, passed)
    the_worst_order_is_a_bound(samples, is_backward, passed - 1, estimate, real, truck, battery)
  }
}

proof fn part_costs_no_more_than_the_whole(
  samples: [Point],
  is_backward: Bool,
  passed: Int,
  truck: Truck,
) {
  require goes_forward(samples), 0 <= passed < samples.size
  claim cost_of(truck, course_so_far(samples, is_backward, passed))
    <= cost_of(truck, course_over(samples, 0, is_backward))
  decreases samples.size - passed

  if passed + 1 < samples.size {
    part_costs_no_more_than_the_whole(samples, is_backward, passed + 1, truck)
  }
}
