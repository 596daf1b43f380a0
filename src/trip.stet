// Reads a trip, and follows it through a network. Its first line is `start JUNCTION`, and each of
// the rest is `road ID` or `charge WH`.
import ./energy { Charge, max_charge }
import ./lines { BadEnding, each_line }
import ./network { Leg, Network }
import ./scanner { parse_thousandths }
import ./survey { Id }

pub type Action = drive(Leg) | charge(Charge)

// `junction` is where the step leaves the truck, as a position in the network's list of junctions.
pub data Step { line: Int, action: Action, junction: Size }

pub type Problem =
  | malformed
  | bad_id
  | bad_charge
  | not_started
  | started_again
  | no_such_junction(Id)
  | no_such_road(Id)
  | out_of_reach(road: Id, junction: Id)

pub data BadStep { line: Int, problem: Problem }
pub data NoRoads {}

BadStep is Shown {
  fn text(self) -> Text {
    reason: Text = match @problem {
      :malformed => "expected start JUNCTION, road ID or charge WH"
      :bad_id => "an id has to be a whole number from 0 to 2^63 - 1"
      :bad_charge => "a charge has to be from 0 to 100000000 Wh, with up to three decimals"
      :not_started => "a trip has to begin with start JUNCTION"
      :started_again => "a trip can only have one start"
      :no_such_junction(id) => "the network has no junction {id}"
      :no_such_road(id) => "the network has no road {id}"
      :out_of_reach(road, junction) =>
        "road {road} doesn't meet junction {junction}, where the truck is"
    }

    "line {@line}: {reason}"
  }
}

NoRoads is Shown {
  fn text(self) -> Text { "the trip has no roads" }
}

// Whether the step can be taken from the junction `here`, and ends where it says.
spec fn leads_on(step: Step, here: Size, network: Network) -> Bool {
  :drive(leg) = step.action else return step.junction == here
  road = network.roads.get(leg.road) else return false
  if road.from == here {
    not leg.is_backward and step.junction == road.to
  } else {
    leg.is_backward and road.to == here and step.junction == road.from
  }
}

// Whether each step begins where the one before it ended.
spec fn is_connected(steps: [Step], network: Network) -> Bool {
  every i in 1..steps.size { leads_on(steps[i], steps[i - 1].junction, network) }
}

// Each line is followed as it's read, so the first bad one is reported, whatever is wrong with it.
pub fn read(text: [u8], network: Network) -> List<Step> fails BadEnding | BadStep | NoRoads {
  claim if succeeds {
    is_connected(result, network) and result.any(step => step.action is :drive(_))
  }

  var steps = List<Step>(), at: Size? = none
  each_line(text, (line, words) => {
    invariant is_connected(steps, network)
    invariant if steps.last() is some(last) { at == last.junction }

    {
      match (parse_instruction(words), at) {
        (:start(id), none) => at = find_junction(network, id)
        (:start(_), some(_)) => fail Problem.started_again
        (_, none) => fail Problem.not_started
        (:charge(amount), some(here)) =>
          steps.push(Step { line, action: :charge(amount), junction: here })
        (:road(id), some(here)) => {
          (leg, junction) = take_road(network, id, here)
          steps.push(Step { line, action: :drive(leg), junction })
          at = junction
        }
      }
    } catch problem {
      fail BadStep { line, problem }
    }
  })

  if not steps.any(step => step.action is :drive(_)) { fail NoRoads {} }
  steps
}

type Instruction = start(Id) | road(Id) | charge(Charge)

fn parse_instruction(words: [[u8]]) -> Instruction fails Problem {
  match words {
    ["start", id] => :start(id.parse_digits(10) else fail :bad_id)
    ["road", id] => :road(id.parse_digits(10) else fail :bad_id)
    ["charge", amount] => :charge(parse_thousandths(amount, max_charge) else fail :bad_charge)
    else => fail :malformed
  }
}

fn find_junction(network: Network, id: Id) -> Size fails Problem {
  position = network.junctions.partition_point(junction => junction.id < id)
  if network.junctions.get(position)?.id != id { fail :no_such_junction(id) }
  position
}

// Returns how the road is driven from `here`, and the junction at its other end.
fn take_road(network: Network, id: Id, here: Size) -> (Leg, Size) fails Problem {
  position = network.roads.partition_point(road => road.id < id)
  if network.roads.get(position)?.id != id { fail :no_such_road(id) }

  road = network.roads[position]
  if road.from == here { return (Leg { road: position, is_backward: false }, road.to) }
  if road.to == here {
    return (Leg { road: position, is_backward: true }, road.from)
  }

  fail :out_of_reach(id, network.junctions[here].id)
}
