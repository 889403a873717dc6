// What it means for a list to put the numbers from 0 in another order. Nothing here runs.

// Each number under `size` is there exactly once.
pub spec fn is_order(order: [Int], size: Int) -> Bool {
  order.size == size
    and (every at, number in order { 0 <= number < size and place_of(order, number) == at })
    and every number in 0..size {
      0 <= place_of(order, number) < size and order[place_of(order, number)] == number
    }
}

pub spec fn place_of(order: [Int], number: Int) -> Int { order.find(number) else -1 }

pub proof fn from_permutation(order: [Int], numbers: [Int]) {
  require is_permutation(order, numbers) and every at, number in numbers { number == at }
  claim is_order(order, numbers.size)
}

// Pairing off two orders gives a third.
pub proof fn from_pairing(order: [Int], places: [Int], numbers: [Int]) {
  require is_order(places, order.size) and is_order(numbers, order.size)
  require every rank, at in places { order[at] == numbers[rank] }
  claim is_order(order, order.size)

  prove every at, number in order { number == numbers[place_of(places, at)] }
}
