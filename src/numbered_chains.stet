// Follows the same methods from thousands of different starts. `Chains` would take too long over
// that, since it looks up an id at every link. Here the assets are numbered from 0 first.
import ./chains { Method, follows, has_each, is_closed }

// A method, as seen from one of its needs. If it has only that one, `other` is the same asset.
data Link { account: Size, other: Size }

// An asset's number is its position in `assets`.
pub type NumberedChains {
  pub readonly methods: List<Method>,
  assets: Set<Int>,
  by_need: List<List<Link>>,
}
  claim @by_need.size == @assets.size
  claim every method in @methods { is_indexed(method, @assets, @by_need) }
  claim has_only(@methods, @assets, @by_need)

// Each of the method's needs has a link for it.
spec fn is_indexed(method: Method, assets: Set<Int>, by_need: [List<Link>]) -> Bool {
  assets.position(method.account) is some(account)
    and assets.position(method.first) is some(first)
    and assets.position(method.second else method.first) is some(second)
    and lists(by_need, first, Link { account, other: second })
    and lists(by_need, second, Link { account, other: first })
}

spec fn lists(by_need: [List<Link>], need: Int, link: Link) -> Bool {
  0 <= need < by_need.size and by_need[need].has(link)
}

// Each link stands for one of these methods.
spec fn has_only(methods: [Method], assets: Set<Int>, by_need: [List<Link>]) -> Bool {
  every need: Int {
    every link: Link {
      if lists(by_need, need, link) {
        any method in methods { stands_for(need, link, method, assets) }
      }
    }
  }
}

spec fn stands_for(need: Int, link: Link, method: Method, assets: Set<Int>) -> Bool {
  assets.position(method.account) == some(link.account)
    and assets.position(method.first) is some(first)
    and assets.position(method.second else method.first) is some(second)
    and (first == need and second == link.other or second == need and first == link.other)
}

fn number(assets: Set<Int>, id: Int) -> Size {
  claim assets.position(id) == some(result)

  assets.position(id) else panic("every asset is numbered")
}

// `assets` has to have every id that the methods name, or that will be asked about.
pub fn NumberedChains.new(take methods: List<Method>, take assets: Set<Int>) -> NumberedChains {
  claim result.methods == methods

  var by_need = List.filled(assets.size, List<Link>())
  for method in methods {
    account = number(assets, method.account)
    (first, second) =
      (number(assets, method.first), number(assets, method.second else method.first))
    index(edit by_need, first, Link { account, other: second })
    if second != first { index(edit by_need, second, Link { account, other: first }) }
  }

  NumberedChains { methods, assets, by_need }
}

fn index(edit by_need: List<List<Link>>, need: Size, link: Link) {
  claim by_need.size == (old by_need).size
  claim every key: Int {
    every other: Link {
      lists(by_need, key, other)
        == (lists(old by_need, key, other) or key == need and other == link)
    }
  }

  by_need[need].push(link)
}

// `marks` has an item for each asset, by its number.
spec fn NumberedChains.is_marked(self, marks: [Bool], id: Int) -> Bool {
  @assets.position(id) is some(at) and at < marks.size and marks[at]
}

// Returns those of `wanted` that can't be regained from what's held, in the same order.
pub fn NumberedChains.out_of_reach(self, held: [Int], wanted: [Int]) -> List<Int> {
  claim result == wanted.filter(id => not follows(@methods, held, id))

  is_reached = @mark(held)
  spec reached = @marked(is_reached)
  prove every id: Int { reached.has(id) == @is_marked(is_reached, id) }
  prove has_each(reached, held) and is_closed(@methods, reached)
  prove every id: Int { follows(@methods, held, id) == @is_marked(is_reached, id) }
  wanted.filter(id => not is_reached[number(@assets, id)])
}

// Only a proof calls this. It removes ids from a copy, since a set that grows might fill up.
fn NumberedChains.marked(self, marks: [Bool]) -> Set<Int> {
  var ids = copy @assets
  ids.retain(id => @assets.position(id) is some(at) and at < marks.size and marks[at])
  ids
}

// Marks what's held, and all that can be recovered from it.
fn NumberedChains.mark(self, held: [Int]) -> List<Bool> {
  claim result.size == @assets.size
  claim every id in held { @is_marked(result, id) }
  claim every id: Int {
    if @is_marked(result, id) { follows(@methods, held, id) }
  }

  claim every method in @methods {
    if @is_marked(result, method.first) and @is_marked(result, method.second else method.first) {
      @is_marked(result, method.account)
    }
  }

  var is_reached = List.filled(@assets.size, false), waiting = List<Size>()
  for id in held {
    invariant every other: Int {
      if @is_marked(is_reached, other) { held.has(other) }
    }

    invariant every asset in 0..is_reached.size { is_reached[asset] == waiting.has(asset) }
    invariant every asset in waiting { asset < is_reached.size }

    asset = number(@assets, id)
    is_reached[asset] = true
    waiting.push(asset)
  }

  while not waiting.is_empty() {
    // No mark is ever taken away.
    invariant every id in held { @is_marked(is_reached, id) }

    invariant every asset in waiting { asset < is_reached.size and is_reached[asset] }
    invariant every method in @methods { @is_followed(method, is_reached, waiting) }

    need = waiting.remove(waiting.size - 1)
    @follow(need, edit is_reached, edit waiting)
  }

  is_reached
}

// It's marked, and its links have been followed.
spec fn NumberedChains.is_done(self, marks: [Bool], waiting: [Size], id: Int) -> Bool {
  @assets.position(id) is some(at) and at < marks.size and marks[at] and not waiting.has(at)
}

spec fn NumberedChains.is_followed(self, method: Method, marks: [Bool], waiting: [Size]) -> Bool {
  if @is_done(marks, waiting, method.first)
      and @is_done(marks, waiting, method.second else method.first) {
    @is_marked(marks, method.account)
  }
}

// Marks each account that `need` recovers along with what's marked, and has it wait its own turn.
fn NumberedChains.follow(self, need: Size, edit is_reached: List<Bool>, edit waiting: List<Size>) {
  proved require is_reached.size == @assets.size, need < is_reached.size, is_reached[need]
  claim is_reached.size == @assets.size
  claim every asset in 0..is_reached.size {
    if (old is_reached)[asset] { is_reached[asset] }
  }

  claim every asset: Size {
    waiting.has(asset)
      == ((old waiting).has(asset)
        or asset < is_reached.size and is_reached[asset] and not (old is_reached)[asset])
  }

  claim every link: Link {
    if lists(@by_need, need, link)
        and link.other < is_reached.size
        and (old is_reached)[link.other] {
      link.account < is_reached.size and is_reached[link.account]
    }
  }

  claim every closed: Set<Int> {
    if is_closed(@methods, closed) and @is_within(old is_reached, closed) {
      @is_within(is_reached, closed)
    }
  }

  links = @by_need[need]
  for link in links {
    if not is_reached[link.account] and is_reached[link.other] {
      is_reached[link.account] = true
      waiting.push(link.account)
    }
  }
}

spec fn NumberedChains.is_within(self, marks: [Bool], ids: Set<Int>) -> Bool {
  every id: Int {
    if @is_marked(marks, id) { ids.has(id) }
  }
}
