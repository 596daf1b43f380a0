import ./made_up { Strides, lorry, network_from, samples_from, usual }

test "roads that disagree about a junction share its median" {
  network = network_from("1 7 20 0:100.02 50:0\n2 30 7 0:0 50:108\n3 7 30 0:100.07 50:0.4\n")
  expect network.junctions == [
    Junction { id: 7, height: 100_100 },
    Junction { id: 20, height: 0 },
    Junction { id: 30, height: 200 },
  ]

  expect network.roads.map(road => (road.from, road.to)) == [(0, 1), (2, 0), (0, 2)]
}

test "a road whose two ends are one junction comes back to its height" {
  [road] = network_from("1 5 5 0:10 100:11\n").roads else panic("one road")
  expect road.profile.points.map(point => Int(point.height)) == [10_500, 10_500]

  // The samples climb a metre, for 125 Wh, and a hill costs 50 Wh for each metre.
  expect road.profile.hidden == [2500]
}

test "a network may be empty" {
  expect compress([], usual, lorry) == Network { truck: lorry, step: 100, junctions: [], roads: [] }
}

// With so few junctions, generated roads often meet, run side by side, or loop.
type Place = Int where 0 <= it <= 3
data Link { from: Place, to: Place, strides: Strides }

test "every road that ends at a junction has the height that a plain count gives" (
  links: List<Link>,
) {
  surveyed = List.filled_by(links.size, i => {
    survey.Road(i, links[i].from, links[i].to, samples_from(links[i].strides))
  })

  network = compress(surveyed, Precision { step: 4, tolerance: 5 }, lorry)
  for place in 0..=3 {
    var given = List<Int>(), stored = List<Int>()
    for i, link in links {
      if link.from == place {
        given.push(link.strides[0].height)
        stored.push(network.roads[i].profile.start().height)
      }

      if link.to == place {
        given.push(link.strides[link.strides.size - 1].height)
        stored.push(network.roads[i].profile.finish().height)
      }
    }

    given.sort()
    for height in stored {
      twice_median = given[given.size / 2] + given.reversed()[given.size / 2]
      expect height == (twice_median + 4).floor_div(8) * 4
    }
  }
}
