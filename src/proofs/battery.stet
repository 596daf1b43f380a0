// Why the least starting charge can be found without a search.
part of battery

spec fn net_use(loads: [Load]) -> Int { loads.sum(load => load.cost - load.recovery) }

// What the truck would have to start with if its battery could hold any amount.
spec fn unlimited_need(battery: Battery, loads: [Load]) -> Int {
  claim result >= 0

  last = loads.last() else return 0
  earlier = loads[..loads.size - 1]
  need = net_use(earlier) + last.cost + battery.reserve * milliwatt_hour
  max(unlimited_need(battery, earlier), if last.is_road { need } else { 0 })
}

proof fn passing_takes_a_full_battery_and_enough_at_the_start(
  battery: Battery,
  start: Int,
  loads: [Load],
) {
  require 0 <= start <= battery.capacity
  claim battery.passes(start, loads)
    == (battery.passes(battery.capacity, loads)
      and start * milliwatt_hour >= unlimited_need(battery, loads))

  lasting_takes_both(battery, start, loads, loads.size)
}

proof fn lasting_takes_both(battery: Battery, start: Int, loads: [Load], count: Int) {
  require 0 <= start <= battery.capacity, 0 <= count <= loads.size
  claim battery.charge_after(start, loads[..count]) == min(
    battery.charge_after(battery.capacity, loads[..count]),
    start * milliwatt_hour - net_use(loads[..count]),
  )
  claim battery.lasts(start, loads, count)
    == (battery.lasts(battery.capacity, loads, count)
      and start * milliwatt_hour >= unlimited_need(battery, loads[..count]))

  if count > 0 { lasting_takes_both(battery, start, loads, count - 1) }
}
