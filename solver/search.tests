import ./network { Link, Network }

// Not every round moves the accepted layout, but each one has new pulls.
test "the search takes all the rounds that it's allowed, and no more" {
  pairs: List<(Size, Size)> = [(0, 1), (0, 2), (0, 3), (1, 4), (1, 5)]
  links = pairs.map(((from, to)) => Link { from, to, weight: 1.0 })
  network = Network { hub_count: 2, links }
  corners: List<List<F64>> = [[0.0, 0.0], [0.0, 1.0], [1.0, 0.0], [1.0, 1.0]]
  start = Vectors.of([[-30.0, 20.0], [50.0, 40.0]] + corners, 2)

  var averaging = Averaging.new(network, start)
  for rounds in 1..=4 {
    before = averaging.strains().vectors
    averaging.round(network)
    expect averaging.strains().vectors != before
    found = search(Descent.new(network, start), 0.0, rounds)
    expect found.strains.vectors == averaging.strains().vectors
  }
}

test "a small move is taken though longer ones of two sizes are refused" {
  links = List.filled_by(3, hub => Link { from: hub, to: 3, weight: 1.0 })
  start = Vectors.of([[1.0], [1.0], [1.0], [0.0]], 1)
  var found = search(Descent.new(Network { hub_count: 3, links }, start), 0.0, 0)
  found.offer_small_moves(Vectors.of([[1e20], [0.0], [1e10], [0.0]], 1))
  expect found.descent.layout.values == [1.0, 0.0, 1.0, 0.0]
}
