// Proves that a rehearsed list can be followed early. It removes a method only once the account is
// safe by devices that the rehearsal counts on, and those are really there too.
part of handover

// No step of a list that's planned from `supposed` takes anything from the `real` records.
pub proof fn a_rehearsed_list_loses_nothing_real(
  supposed: Records,
  real: Records,
  steps: [Step],
  at: Size,
) {
  require supposed.is_no_better_than(real), steps == plan(supposed), at < steps.size
  claim loses_nothing(real, steps[..at], steps[at])

  removed_methods_are_spare(supposed, steps, at + 1)
  spare_in_reality(supposed, real, steps[..at], steps[at])
}

// Nor does a step of the agency's take anything from a client, however the two are interleaved.
pub proof fn rehearsed_lists_can_be_followed_side_by_side(
  agency: Records,
  client: Records,
  real: Records,
  shared: [Step],
  own: [Step],
  shared_done: Size,
  own_done: Size,
) {
  require client.includes(agency), client.is_no_better_than(real)
  require shared == plan(agency), own == plan(client)
  require shared_done <= shared.size, own_done <= own.size

  spec done = shared[..shared_done] + own[..own_done]
  claim if shared_done < shared.size { loses_nothing(real, done, shared[shared_done]) }
  claim if own_done < own.size { loses_nothing(real, done, own[own_done]) }

  // In the rehearsal, no method that either list has removed would add anything if it were put
  // back.
  removed_methods_are_spare(agency, shared, shared_done)
  removed_methods_are_spare(client, own, own_done)

  // That still holds after the agency's next step, which therefore loses nothing real.
  if shared_done < shared.size {
    spec next = done + [shared[shared_done]]
    removed_methods_are_spare(agency, shared, shared_done + 1)
    spare_in_both(agency, client, shared[..shared_done + 1], own[..own_done], next)
    spare_in_reality(client, real, done, shared[shared_done])
  }

  // The same goes for the client's.
  if own_done < own.size {
    spec next = done + [own[own_done]]
    removed_methods_are_spare(client, own, own_done + 1)
    spare_in_both(agency, client, shared[..shared_done], own[..own_done + 1], next)
    spare_in_reality(client, real, done, own[own_done])
  }
}

proof fn spare_in_reality(supposed: Records, real: Records, done: [Step], step: Step) {
  require supposed.is_no_better_than(real), misses_no_method(supposed, done + [step])
  claim loses_nothing(real, done, step)

  // What has all the real devices has the rehearsal's, so it has the removed methods' accounts.
  prove every horizon: Horizon {
    every assets: Set<Int> {
      if is_settled(real, done + [step], horizon, assets) {
        is_settled(supposed, done + [step], horizon, assets)
      }
    }
  }

  // So no removed method is missed in reality either, and the step loses nothing there.
  more_steps_lose_nothing(real, done, done + [step])
}
