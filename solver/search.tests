import ./network { Link, Network }

// Not every round moves the accepted layout, but each one has new pulls.
test "the search takes all the rounds that it's allowed, and no more" {
  pairs: List<(Size, Size)> = [(0, 1), (0, 2), (0, 3), (1, 4), (1, 5)]
  links = pairs.map(((from, to)) => Link { from, to, weight: 1.0 })
  network = Network { hub_count: 2, links }
  corners: List<List<F64>> = [[0.0, 0.0], [0.0, 1.0], [1.0, 0.0], [1.0, 1.0]]
  start = Vectors.of([[-30.0, 20.0], [50.0, 40.0]] + corners, 2)

  var averaging = Averaging.new(network, start)
  for rounds in 1..=4 {
    before = averaging.strains().vectors
    averaging.round(network)
    expect averaging.strains().vectors != before
    found = search(Descent.new(network, start), 0.0, rounds)
    expect found.strains.vectors == averaging.strains().vectors
  }
}
