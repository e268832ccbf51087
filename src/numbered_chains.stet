// Follows the same methods from thousands of different starts. `Chains` would take too long over
// that, since it looks up an id at every link. Here the assets are numbered from 0 first.
import ./chains { Method }

// A method, as seen from one of its needs. If it has only that one, `other` is the same asset.
data Link { account: Size, other: Size }

// An asset's number is its position in `assets`.
pub type NumberedChains { assets: Set<Int>, by_need: List<List<Link>> }

fn number(assets: Set<Int>, id: Int) -> Size {
  assets.position(id) else panic("every asset is numbered")
}

// `assets` has to have every id that the methods name, or that will be asked about.
pub fn NumberedChains.new(methods: [Method], take assets: Set<Int>) -> NumberedChains {
  var by_need = List.filled(assets.size, List<Link>())
  for method in methods {
    account = number(assets, method.account)
    (first, second) =
      (number(assets, method.first), number(assets, method.second else method.first))
    by_need[first].push(Link { account, other: second })
    if second != first { by_need[second].push(Link { account, other: first }) }
  }

  NumberedChains { assets, by_need }
}

// Returns those of `wanted` that can't be regained from what's held, in the same order.
pub fn NumberedChains.out_of_reach(self, held: [Int], wanted: [Int]) -> List<Int> {
  var is_reached = List.filled(@assets.size, false)
  var waiting = held.map(id => number(@assets, id))
  for asset in waiting { is_reached[asset] = true }
  while waiting.pop() is some(need) {
    for link in @by_need[need] {
      if not is_reached[link.account] and is_reached[link.other] {
        is_reached[link.account] = true
        waiting.push(link.account)
      }
    }
  }

  wanted.filter(id => not is_reached[number(@assets, id)])
}
