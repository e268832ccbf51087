// Follows recovery methods from the things that someone has to everything that they can regain.
// Devices and accounts are both called assets, and share one series of ids.

// A way to recover `account`. It needs the asset `first`, and `second` too if there is one.
pub data Method { id: Int, account: Int, first: Int, second: Int? = none }

pub fn Method.needs(self) -> List<Int> {
  claim every asset: Int {
    result.has(asset) == (asset == @first or @second == some(asset))
  }

  if @second is some(second) { [@first, second] } else { [@first] }
}

pub fn Method.works_with(self, assets: Set<Int>) -> Bool {
  // A method that needs two things works only with both.
  claim result == (assets.has(@first) and (if @second is some(second) { assets.has(second) }))

  assets.has(@first) and assets.has(@second else @first)
}

pub spec fn has_each(assets: Set<Int>, wanted: [Int]) -> Bool {
  every asset in wanted { assets.has(asset) }
}

// No method recovers anything more from these assets.
pub spec fn is_closed(methods: [Method], assets: Set<Int>) -> Bool {
  every method in methods {
    if assets.has(method.first) and (if method.second is some(second) { assets.has(second) }) {
      assets.has(method.account)
    }
  }
}

// What it means to regain an asset: it's in every closed set that has what's held. The smallest
// such set leaves out a ring of accounts that only recover one another.
pub spec fn follows(methods: [Method], held: [Int], asset: Int) -> Bool {
  every closed: Set<Int> {
    if has_each(closed, held) and is_closed(methods, closed) { closed.has(asset) }
  }
}

// None of these assets is held, and each way into one of them needs one of them.
spec fn is_ring(methods: [Method], held: [Int], ring: Set<Int>) -> Bool {
  (every asset in held { not ring.has(asset) }) and every method in methods {
    if ring.has(method.account) {
      ring.has(method.first) or method.second is some(second) and ring.has(second)
    }
  }
}

pub spec fn has_method(methods: [Method], asset: Int) -> Bool {
  any method in methods { method.account == asset }
}

// Methods, indexed by what they need.
pub type Chains { pub readonly methods: List<Method>, by_need: Map<Int, List<Method>> }
  claim every method in @methods {
    lists(@by_need, method.first, method)
      and lists(@by_need, method.second else method.first, method)
  }
  claim every need: Int {
    every method: Method {
      if lists(@by_need, need, method) { @methods.has(method) }
    }
  }

spec fn lists(by_need: Map<Int, List<Method>>, need: Int, method: Method) -> Bool {
  by_need.get(need) is some(methods) and methods.has(method)
}

pub fn Chains.new(take methods: List<Method>) -> Chains {
  claim result.methods == methods

  var by_need = Map<Int, List<Method>>()
  for method in methods {
    index(edit by_need, method.first, method)
    if method.second is some(second) { index(edit by_need, second, method) }
  }

  Chains { methods, by_need }
}

fn index(edit by_need: Map<Int, List<Method>>, need: Int, method: Method) {
  claim every key: Int {
    every other: Method {
      lists(by_need, key, other)
        == (lists(old by_need, key, other) or key == need and other == method)
    }
  }

  by_need.get_or_insert(need, []).push(method)
}

// Adds `gained` to `reached`, along with everything that can then be recovered. It only visits the
// methods that need something new, so growing one set by many calls takes linear time in all.
pub fn Chains.extend(self, edit reached: Set<Int>, gained: [Int]) {
  proved require is_closed(@methods, reached)
  claim reached.has_all(old reached) and has_each(reached, gained)
  claim is_closed(@methods, reached)
  claim every asset in reached {
    (old reached).has(asset) or gained.has(asset) or has_method(@methods, asset)
  }

  claim every closed: Set<Int> {
    if is_closed(@methods, closed) and closed.has_all(old reached) and has_each(closed, gained) {
      closed.has_all(reached)
    }
  }

  claim every ring: Set<Int> {
    if is_ring(@methods, gained, ring) and not (old reached).has_any(ring) {
      not reached.has_any(ring)
    }
  }

  var waiting = copy gained
  while not waiting.is_empty() {
    invariant reached.has_all(old reached)
    invariant every asset in waiting { gained.has(asset) or has_method(@methods, asset) }
    invariant every asset in reached {
      (old reached).has(asset) or gained.has(asset) or has_method(@methods, asset)
    }

    invariant every asset in gained { reached.has(asset) or waiting.has(asset) }
    invariant every method in @methods {
      if method.works_with(reached) { reached.has(method.account) or waiting.has(method.account) }
    }

    invariant every closed: Set<Int> {
      if is_closed(@methods, closed) and closed.has_all(old reached) and has_each(closed, gained) {
        closed.has_all(reached) and has_each(closed, waiting)
      }
    }

    invariant every ring: Set<Int> {
      if is_ring(@methods, gained, ring) and not (old reached).has_any(ring) {
        not reached.has_any(ring) and every asset in waiting { not ring.has(asset) }
      }
    }

    asset = waiting.remove(waiting.size - 1)
    if reached.add(asset) { waiting += @recovered_with(asset, reached) }
  }
}

// The accounts of the methods that need `asset`, and have all that they need.
fn Chains.recovered_with(self, asset: Int, reached: Set<Int>) -> List<Int> {
  claim every method in @methods {
    if (method.first == asset or method.second == some(asset)) and method.works_with(reached) {
      result.has(method.account)
    }
  }

  claim every account in result {
    any method in @methods { method.account == account and method.works_with(reached) }
  }

  methods = @by_need.get(asset) else return []
  methods.filter(method => method.works_with(reached)).map(method => method.account)
}

// Returns what's held, and every account that can be recovered from it.
pub fn Chains.regainable(self, held: [Int]) -> Set<Int> {
  claim every asset: Int { result.has(asset) == follows(@methods, held, asset) }
  claim is_closed(@methods, result)
  claim every asset in result { held.has(asset) or has_method(@methods, asset) }

  // Accounts that can only recover one another are never regained.
  claim every ring: Set<Int> {
    if is_ring(@methods, held, ring) { not result.has_any(ring) }
  }

  var reached = Set<Int>()
  @extend(edit reached, held)
  reached
}
