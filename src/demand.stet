// What a trip asks of a truck's battery: the cost and the recovery of each step, and the recovery
// that's held back as uncertain.
import parallel
import ./battery { Load }
import ./energy { Truck, has_higher_ratio, milliwatt_hour, model_energy, worst_slope_energy }
import ./network { Leg, Network }
import ./terrain { Point, length_of, total_climb, total_descent }
import ./trip { Step }

// There's a load for each step. `held_back` is the recovery that they leave out, in nanowatt-hours.
pub data Demand { loads: List<Load>, held_back: i128 }

// A drive in one direction. This is to the claims what a Terrain is to the code.
pub spec data Course { length: Int, climb: Int, descent: Int }

pub spec fn course_over(points: [Point], hills: Int, is_backward: Bool) -> Course {
  (up, down) = (total_climb(points) + hills, total_descent(points) + hills)
  (climb, descent) = if is_backward { (down, up) } else { (up, down) }
  Course { length: length_of(points), climb, descent }
}

pub spec fn course_of(leg: Leg, network: Network) -> Course? {
  road = try network.roads.get(leg.road)
  course_over(road.profile.points, road.profile.hidden.sum(), leg.is_backward)
}

// The energy model's two halves.
pub spec fn cost_of(truck: Truck, course: Course) -> Int {
  model_energy(truck, course.length, course.climb, 0)
}

pub spec fn recovery_of(truck: Truck, course: Course) -> Int {
  -model_energy(truck, 0, 0, course.descent)
}

// The same recovery, or the part of it that's certain, on a road that was packed for another truck.
spec fn sure_recovery_of(truck: Truck, course: Course, packed_for: Truck) -> Int {
  if not has_higher_ratio(truck, packed_for) { return recovery_of(truck, course) }
  model_energy(truck, 0, course.climb, 0)
    - worst_slope_energy(truck, course.climb, course.descent, packed_for)
}

pub spec fn is_load_of(load: Load, step: Step, network: Network, truck: Truck) -> Bool {
  match step.action {
    :charge(added) =>
      not load.is_road and load.cost == 0 and load.recovery == added * milliwatt_hour
    :drive(leg) => {
      course = course_of(leg, network) else return false
      load.is_road
        and load.cost == cost_of(truck, course)
        and load.recovery == sure_recovery_of(truck, course, network.truck)
    }
  }
}

pub spec fn are_loads_of(loads: [Load], steps: [Step], network: Network, truck: Truck) -> Bool {
  loads.size == steps.size and every i, step in steps { is_load_of(loads[i], step, network, truck) }
}

// The truck's regen for all of a step's descent, less the recovery that its load counts.
spec fn held_back_in(step: Step, network: Network, truck: Truck) -> Int {
  :drive(leg) = step.action else return 0
  course = course_of(leg, network) else return 0
  recovery_of(truck, course) - sure_recovery_of(truck, course, network.truck)
}

pub fn Demand.of(steps: [Step], network: Network, truck: Truck) -> Demand {
  claim are_loads_of(result.loads, steps, network, truck)
  claim result.held_back == steps.sum(step => held_back_in(step, network, truck))

  // No road's loss is canceled by another's, and none is made up.
  claim (result.held_back > 0) == steps.any(step => held_back_in(step, network, truck) != 0)
  claim has_higher_ratio(truck, network.truck) or result.held_back == 0

  // Measuring the roads ahead saves time, since a trip may repeat a long one any number of times.
  terrains = parallel.map(network.roads, road => road.profile.terrain())
  var loads = List<Load>(), held_back: i128 = 0
  loads.reserve(steps.size)
  for step in steps {
    match step.action {
      :charge(added) => loads.push(Load.of_stop(added))
      :drive(leg) => {
        drive = if leg.is_backward { terrains[leg.road].reversed() } else { terrains[leg.road] }
        load = Load.of_road(truck, drive, network.truck)
        held_back += truck.full_recovery(drive) - load.recovery
        loads.push(load)
      }
    }
  }

  Demand { loads, held_back }
}
