// Short ways to write the points and customers of an example.

import hubs { Customer, Problem }

pub fn line(numbers: [F64]) -> List<List<F64>> { numbers.map(x => List.filled(1, x)) }

pub fn at(x: F64) -> List<F64>? { [x] }

pub fn one_at_each(problem: Problem) -> List<Customer> {
  List.filled_by(problem.points.size, point => Customer { point })
}

// Returns a customer for each weight, at the points from `first_point` on.
pub fn weighing(weights: [F64], first_point: Int = 0) -> List<Customer> {
  List.filled_by(weights.size, i => Customer { point: first_point + i, weight: weights[i] })
}

pub const diamond: List<List<F64>> = [[1.0, 0.0], [0.0, 1.0], [-1.0, 0.0], [0.0, -1.0]]

pub fn diamond_and(far: [F64]) -> List<List<F64>> { diamond + [copy far] }
