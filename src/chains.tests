fn by(account: Int, first: Int, second: Int? = none) -> Method {
  Method { id: 0, account, first, second }
}

fn regained(take methods: List<Method>, held: [Int]) -> List<Int> {
  Chains(methods).regainable(held).keys().sorted()
}

test "a chain is followed to its end, in whatever order it was recorded" {
  expect regained([by(4, 3), by(2, 1), by(3, 2), by(6, 5)], [1]) == [1, 2, 3, 4]
}

test "accounts that only recover one another aren't regained" {
  expect regained([by(2, 3), by(3, 2), by(4, 4)], [1]) == [1]
  expect regained([by(2, 1, 3), by(3, 1, 2)], [1]) == [1]
  expect regained([by(2, 3), by(3, 2), by(3, 1)], [1]) == [1, 2, 3]
}

test "a method that needs two things works only with both" {
  expect regained([by(3, 1, 2)], [1]) == [1]
  expect regained([by(3, 1, 2)], [2]) == [2]
  expect regained([by(3, 1, 2)], [1, 2]) == [1, 2, 3]
  expect regained([by(3, 1, 2), by(2, 1)], [1]) == [1, 2, 3]
}

type Few = Int where 1 <= it <= 6

test "agrees with trying every method over and over" (
  links: List<(Few, Few, Few?)>,
  held: List<Few>,
) {
  var expected: List<Int> = held.map(asset => asset)
  for _ in 0..6 {
    for (account, first, second) in links {
      if second is some(other) and not expected.has(other) { continue }
      if expected.has(first) { expected.push_unique(account) }
    }
  }

  methods = links.map(((account, first, second)) => by(account, first, second))
  expect Chains(methods).regainable(held.map(asset => Int(asset))) == Set.of(expected)
}
