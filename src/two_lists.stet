// Proves that the agency's list harms no client. A client's chains may pass through the agency's
// accounts, and each list is planned without knowing how much of the other has been done.
part of handover

// However far each list has got, the next step of either takes nothing from the client. Once their
// own is finished, all of their accounts are safe. The order of the steps that are done makes no
// difference to `can_regain`, so this covers any way of interleaving the two.
pub proof fn lists_can_be_followed_side_by_side(
  agency: Records,
  client: Records,
  shared: [Step],
  own: [Step],
  shared_done: Size,
  own_done: Size,
) {
  require client.includes(agency), shared == plan(agency), own == plan(client)
  require shared_done <= shared.size, own_done <= own.size

  spec done = shared[..shared_done] + own[..own_done]
  claim if shared_done < shared.size { loses_nothing(client, done, shared[shared_done]) }
  claim if own_done < own.size { loses_nothing(client, done, own[own_done]) }
  claim if own_done == own.size {
    every account in client.accounts { can_regain(client, done, :after_departures, account) }
  }

  // No method that a list has removed would add anything if it were put back.
  removed_methods_are_spare(agency, shared, shared_done)
  removed_methods_are_spare(client, own, own_done)

  // That holds of each list alone, and so of the two together.
  spare_in_both(agency, client, shared[..shared_done], own[..own_done], done)

  // It still holds after the agency's next step, which therefore loses nothing.
  if shared_done < shared.size {
    spec next = done + [shared[shared_done]]
    spare_in_both(agency, client, shared[..shared_done + 1], own[..own_done], next)
    more_steps_lose_nothing(client, done, next)
  }

  // The same goes for the client's.
  if own_done < own.size {
    spec next = done + [own[own_done]]
    spare_in_both(agency, client, shared[..shared_done], own[..own_done + 1], next)
    more_steps_lose_nothing(client, done, next)
  }
}

// These steps only remove methods of the owner's own, and those would add nothing if put back.
spec fn removes_only_spares(records: Records, done: [Step]) -> Bool {
  opaque
  (every method: Method {
    if done.has(:remove_method(method)) {
      records.methods.has(method) and records.accounts.has(method.account)
    }
  }) and misses_no_method(records, done)
}

spec fn misses_no_method(records: Records, done: [Step]) -> Bool {
  opaque
  every horizon: Horizon {
    every assets: Set<Int> {
      if is_settled(records, done, horizon, assets) { is_closed(records.methods, assets) }
    }
  }
}

proof fn removed_methods_are_spare(records: Records, steps: [Step], count: Size) {
  require count <= steps.size, hands_over_and_removes(records, steps)
  require every_step_can_be_done(records, steps), no_step_loses_anything(records, steps)
  claim removes_only_spares(records, steps[..count])

  if count > 0 {
    removed_methods_are_spare(records, steps, count - 1)
    one_more_is_spare(records, steps[..count - 1], steps[count - 1])
  }
}

proof fn one_more_is_spare(records: Records, done: [Step], step: Step) {
  require misses_no_method(records, done)
  require can_be_done(records, done, step), loses_nothing(records, done, step)
  claim misses_no_method(records, done + [step])

  prove every horizon: Horizon {
    every assets: Set<Int> {
      if is_settled(records, done + [step], horizon, assets) {
        is_settled(records, done + [step], :after_departures, assets)
          and is_settled(records, done, horizon, assets)
      }
    }
  }
}

proof fn spare_in_both(
  agency: Records,
  client: Records,
  shared: [Step],
  own: [Step],
  done: [Step],
) {
  require client.includes(agency)
  require removes_only_spares(agency, shared), removes_only_spares(client, own)
  require every step: Step { done.has(step) == (shared.has(step) or own.has(step)) }
  claim misses_no_method(client, done)

  prove every horizon: Horizon {
    every assets: Set<Int> {
      if is_settled(client, done, horizon, assets) { is_closed(client.methods, assets) }
    }
  } by {
    prove is_settled(agency, shared, horizon, assets)
    prove is_settled(client, own, horizon, assets)
  }
}

proof fn more_steps_lose_nothing(records: Records, fewer: [Step], more: [Step]) {
  require misses_no_method(records, more), every step in fewer { more.has(step) }
  claim every horizon: Horizon {
    every asset: Int {
      if can_regain(records, fewer, horizon, asset) { can_regain(records, more, horizon, asset) }
    }
  }
}
