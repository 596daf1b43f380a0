// Reads a trip, and follows it through a network. Its first line is `start JUNCTION`, and each of
// the rest is `road ID` or `charge WH`.
import parallel
import ./battery { Load }
import ./energy {
  Charge, Truck, has_higher_ratio, max_charge, milliwatt_hour, model_energy, worst_slope_energy,
}
import ./lines { BadEnding, each_line }
import ./network { Network }
import ./scanner { parse_thousandths }
import ./survey { Id }
import ./terrain { Point, Terrain, length_of, total_climb, total_descent }

// `road` is a position in the network's list of roads.
pub data Leg { road: Size, is_backward: Bool }
pub type Action = drive(Leg) | charge(Charge)

// `junction` is where the step leaves the truck, as a position in the network's list of junctions.
pub data Step { line: Int, action: Action, junction: Size }

pub type Problem =
  | malformed
  | bad_id
  | bad_charge
  | not_started
  | started_again
  | no_such_junction(Id)
  | no_such_road(Id)
  | out_of_reach(road: Id, junction: Id)

pub data BadStep { line: Int, problem: Problem }
pub data NoRoads {}

BadStep is Shown {
  fn text(self) -> Text {
    reason: Text = match @problem {
      :malformed => "expected start JUNCTION, road ID or charge WH"
      :bad_id => "an id has to be a whole number from 0 to 2^63 - 1"
      :bad_charge => "a charge has to be from 0 to 100000000 Wh, with up to three decimals"
      :not_started => "a trip has to begin with start JUNCTION"
      :started_again => "a trip can only have one start"
      :no_such_junction(id) => "the network has no junction {id}"
      :no_such_road(id) => "the network has no road {id}"
      :out_of_reach(road, junction) =>
        "road {road} doesn't meet junction {junction}, where the truck is"
    }

    "line {@line}: {reason}"
  }
}

NoRoads is Shown {
  fn text(self) -> Text { "the trip has no roads" }
}

// Whether the step can be taken from the junction `here`, and ends where it says.
spec fn leads_on(step: Step, here: Size, network: Network) -> Bool {
  :drive(leg) = step.action else return step.junction == here
  road = network.roads.get(leg.road) else return false
  if road.from == here {
    not leg.is_backward and step.junction == road.to
  } else {
    leg.is_backward and road.to == here and step.junction == road.from
  }
}

// Whether each step begins where the one before it ended.
spec fn is_connected(steps: [Step], network: Network) -> Bool {
  every i in 1..steps.size { leads_on(steps[i], steps[i - 1].junction, network) }
}

// Each line is followed as it's read, so the first bad one is reported, whatever is wrong with it.
pub fn read(text: [u8], network: Network) -> List<Step> fails BadEnding | BadStep | NoRoads {
  claim if succeeds {
    is_connected(result, network) and result.any(step => step.action is :drive(_))
  }

  var steps = List<Step>(), at: Size? = none
  each_line(text, (line, words) => {
    invariant is_connected(steps, network)
    invariant if steps.last() is some(last) { at == last.junction }

    {
      match (parse_instruction(words), at) {
        (:start(id), none) => at = find_junction(network, id)
        (:start(_), some(_)) => fail Problem.started_again
        (_, none) => fail Problem.not_started
        (:charge(amount), some(here)) =>
          steps.push(Step { line, action: :charge(amount), junction: here })
        (:road(id), some(here)) => {
          (leg, junction) = take_road(network, id, here)
          steps.push(Step { line, action: :drive(leg), junction })
          at = junction
        }
      }
    } catch problem {
      fail BadStep { line, problem }
    }
  })

  if not steps.any(step => step.action is :drive(_)) { fail NoRoads {} }
  steps
}

type Instruction = start(Id) | road(Id) | charge(Charge)

fn parse_instruction(words: [[u8]]) -> Instruction fails Problem {
  match words {
    ["start", id] => :start(id.parse_digits(10) else fail :bad_id)
    ["road", id] => :road(id.parse_digits(10) else fail :bad_id)
    ["charge", amount] => :charge(parse_thousandths(amount, max_charge) else fail :bad_charge)
    else => fail :malformed
  }
}

fn find_junction(network: Network, id: Id) -> Size fails Problem {
  position = network.junctions.partition_point(junction => junction.id < id)
  if network.junctions.get(position)?.id != id { fail :no_such_junction(id) }
  position
}

// Returns how the road is driven from `here`, and the junction at its other end.
fn take_road(network: Network, id: Id, here: Size) -> (Leg, Size) fails Problem {
  position = network.roads.partition_point(road => road.id < id)
  if network.roads.get(position)?.id != id { fail :no_such_road(id) }

  road = network.roads[position]
  if road.from == here { return (Leg { road: position, is_backward: false }, road.to) }
  if road.to == here {
    return (Leg { road: position, is_backward: true }, road.from)
  }

  fail :out_of_reach(id, network.junctions[here].id)
}

// The energy model's two halves, for a drive over these points and these hills in one direction.
pub spec fn cost_of(truck: Truck, points: [Point], hills: Int, is_backward: Bool) -> Int {
  climb = if is_backward { total_descent(points) } else { total_climb(points) }
  model_energy(truck, length_of(points), climb + hills, 0)
}

pub spec fn recovery_of(truck: Truck, points: [Point], hills: Int, is_backward: Bool) -> Int {
  descent = if is_backward { total_climb(points) } else { total_descent(points) }
  -model_energy(truck, 0, 0, descent + hills)
}

pub spec fn climb_and_descent(points: [Point], hills: Int, is_backward: Bool) -> (Int, Int) {
  (up, down) = (total_climb(points) + hills, total_descent(points) + hills)
  if is_backward { (down, up) } else { (up, down) }
}

// The same recovery, or the part of it that's certain, on a road that was packed for another truck.
spec fn sure_recovery_of(
  truck: Truck,
  points: [Point],
  hills: Int,
  is_backward: Bool,
  packed_for: Truck,
) -> Int {
  if not has_higher_ratio(truck, packed_for) {
    return recovery_of(truck, points, hills, is_backward)
  }

  (climb, descent) = climb_and_descent(points, hills, is_backward)
  model_energy(truck, 0, climb, 0) - worst_slope_energy(truck, climb, descent, packed_for)
}

pub spec fn is_load_of(load: Load, step: Step, network: Network, truck: Truck) -> Bool {
  match step.action {
    :charge(added) =>
      not load.is_road and load.cost == 0 and load.recovery == added * milliwatt_hour
    :drive(leg) => {
      road = network.roads.get(leg.road) else return false
      (points, hills) = (road.profile.points, road.profile.hidden.sum())
      load.is_road
        and load.cost == cost_of(truck, points, hills, leg.is_backward)
        and load.recovery == sure_recovery_of(truck, points, hills, leg.is_backward, network.truck)
    }
  }
}

pub spec fn are_loads_of(loads: [Load], steps: [Step], network: Network, truck: Truck) -> Bool {
  loads.size == steps.size and every i, step in steps { is_load_of(loads[i], step, network, truck) }
}

// Returns what each step asks of this truck's battery.
pub fn loads(steps: [Step], network: Network, truck: Truck) -> List<Load> {
  claim are_loads_of(result, steps, network, truck)

  terrains = measure_roads(network)
  steps.map(step => match step.action {
    :drive(leg) => Load.of_road(truck, leg.terrain(terrains), network.truck)
    :charge(added) => Load.of_stop(added)
  })
}

// The truck's regen for all of a step's descent, less the recovery that its load counts.
spec fn held_back_in(step: Step, network: Network, truck: Truck) -> Int {
  :drive(leg) = step.action else return 0
  road = network.roads.get(leg.road) else return 0
  (points, hills) = (road.profile.points, road.profile.hidden.sum())
  recovery_of(truck, points, hills, leg.is_backward)
    - sure_recovery_of(truck, points, hills, leg.is_backward, network.truck)
}

// Returns the recovery that the trip's loads leave out as uncertain, in nanowatt-hours.
pub fn held_back(steps: [Step], network: Network, truck: Truck) -> i128 {
  claim result == steps.sum(step => held_back_in(step, network, truck))

  // No road's loss is canceled by another's, and none is made up.
  claim (result > 0) == steps.any(step => held_back_in(step, network, truck) != 0)
  claim has_higher_ratio(truck, network.truck) or result == 0

  terrains = measure_roads(network)
  var total: i128 = 0
  for step in steps {
    if step.action is :drive(leg) {
      drive = leg.terrain(terrains)
      total += truck.full_recovery(drive) - truck.sure_recovery(drive, network.truck)
    }
  }

  total
}

// Measuring them ahead saves time, since a trip may repeat a long road any number of times.
fn measure_roads(network: Network) -> List<Terrain> {
  parallel.map(network.roads, road => road.profile.terrain())
}

fn Leg.terrain(self, terrains: [Terrain]) -> Terrain {
  if @is_backward { terrains[@road].reversed() } else { terrains[@road] }
}
