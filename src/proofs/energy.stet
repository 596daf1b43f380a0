// Why the hidden climbing that a road needs is never too large a number.
part of energy

// Hills this high would make up for any road's lost climbing, and for any move of its junctions.
proof fn shortfall_is_bounded(truck: Truck, coded: Terrain, surveyed: Terrain) {
  require coded.length == surveyed.length
  require surveyed.climb <= max_surveyed_climb, surveyed.descent <= max_surveyed_climb
  require (surveyed.climb - surveyed.descent).abs() <= 4 * max_sample_height
  require (coded.climb - coded.descent).abs() <= 4 * max_sample_height
  claim covers(truck, coded, max_hidden - max_sample_height, surveyed)

  loss = truck.climb - truck.regen
  tilt = (surveyed.climb - surveyed.descent) - (coded.climb - coded.descent)
  product_grows(truck.regen, tilt.abs(), max_rate, 8 * max_sample_height)
  spare = max_hidden - max_sample_height - max_surveyed_climb
  product_grows(1, spare, loss, max_hidden - max_sample_height + coded.climb - surveyed.climb)
  product_grows(1, spare, loss, max_hidden - max_sample_height + coded.descent - surveyed.descent)
}

// Rounding up to whole steps adds less than one.
proof fn quotient_is_bounded(amount: Int, cost: Int, step: Int, most: Int) {
  require cost > 0, step > 0, 0 < amount <= cost * most
  claim (amount + cost * step - 1) / (cost * step) * step < most + step
}
