import ./chains { Chains }

type Few = Int where 1 <= it <= 7

test "agrees with Chains, however the assets are numbered" (
  links: List<(Few, Few, Few?)>,
  held: List<Few>,
  wanted: List<Few>,
) {
  methods = links.map(((account, first, second)) => Method { id: 0, account, first, second })
  (start, asked) = (held.map(id => Int(id)), wanted.map(id => Int(id)))
  regained = Chains(methods).regainable(start)
  numbered = NumberedChains(methods, Set.of([5, 2, 7, 99, 1, 4, 6, 3]))
  expect numbered.out_of_reach(start, asked) == asked.filter(id => not regained.has(id))
}
