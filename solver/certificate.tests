fn whole(numbers: [Int]) -> List<Integer> { numbers.map(n => Integer.from_int(n)) }

// Pulls of 3 and 4 at right angles cancel one of 5, so the hub is best at (0, 0), with a total
// of 54.
fn triangle(hub: [Int], floor: Int) -> Certificate {
  pulls = [(3, [3, 0]), (4, [0, 4]), (5, [-3, -4])]
  Certificate {
    hub_count: 1,
    dimension: 2,
    layout: [whole(hub), whole([7, 0]), whole([0, 2]), whole([-3, -4])],
    links: List.filled_by(3, i => PullingLink {
      from: 0,
      to: i + 1,
      weight: Integer.from_int(pulls[i].0),
      pull: whole(pulls[i].1),
    }),
    floor: Integer.from_int(floor),
  }
}

test "the true pulls show the least total and no more, from any layout" (hub: [i8; 2]) {
  expect triangle(hub.map(x => Int(x)), 54).holds()
  expect not triangle(hub.map(x => Int(x)), 55).holds()
}

test "pulls that don't cancel show nothing" {
  var certificate = triangle([0, 0], 1)
  certificate.links[0].pull = whole(each([2, 0], [3, 1]))
  expect not certificate.holds()
}

test "a pull that's too strong for its link shows less" {
  var certificate = triangle([0, 0], 37)
  certificate.links[0].weight = Integer.from_int(2)
  expect not certificate.holds()
  certificate.floor = Integer.from_int(36)
  expect certificate.holds()
}
