// Random histories, in which the server has to agree with the plain models in src/models.
import random
import ../access
import ../helpers/requests { admin }
import ../main { with_server }
import ../models/mirror { Mirror }
import ../models/model
import ../models/tokens

with main

// The history gets both a new server and the model, with no devices or accounts in either.
fn with_mirror(seed: u64, history: fn(edit Mirror, edit random.Rng)) {
  with_server(() => {
    var both = Mirror(admin()), rng = random.new(seed)
    history(edit both, edit rng)
  })
}

fn with_random_records(seed: u64, history: fn(edit Mirror, edit random.Rng)) {
  with_mirror(seed, (both, rng) => {
    both.fill(edit rng)
    history(edit both, edit rng)
  })
}

// ## Standings and lists

test "standings, lists, counts and refusals agree with the model" (seed: u64) {
  set_time_limit(5m)
  with_random_records(seed, (both, rng) => {
    for _ in 0..6 {
      for _ in 0..3 { both.change_at_random(edit rng) }
      both.compare()
    }
  })
}

test "what stays open through the agency's safe accounts agrees with the model" (seed: u64) {
  set_time_limit(5m)
  with_random_records(seed, (both, rng) => {
    office = both.add_device(model.Device { owner: :agency, holder: access.admin_id })
    for account in both.world.accounts_of(:agency) { _ = both.link(account, [office]) }

    // At least one of those accounts is open to Ann.
    ann = mirror.assistants[0]
    anns = both.add_device(model.Device { owner: :agency, holder: ann })
    _ = both.link(both.world.accounts_of(:agency)[0], [anns])
    _ = both.change(:set_status(ann, :leaving))
    for _ in 0..4 {
      both.change_at_random(edit rng)
      both.compare()
    }
  })
}

test "everyone's lists can be followed at once, and shut out only the leavers" (seed: u64) {
  set_time_limit(5m)
  with_random_records(seed, (both, rng) => {
    _ = both.change(:set_status(mirror.assistants[0], :leaving))
    for _ in 0..rng.below(6) { both.change_at_random(edit rng) }
    both.follow_lists(edit rng)

    for person, status in copy both.world.statuses {
      if status is :leaving { _ = both.change(:set_status(person, :left)) }
    }

    both.compare()
    expect both.steps_to_do() == 0
    expect both.world.accounts.all(account => both.world.standing(account.id) is :safe)
    expect both.world.ways.all(way => way.needs.all(need => both.world.standing(need) is :safe))
  })
}

// ## Rehearsals and weak points

test "a rehearsal changes nothing, and gives the replies that the real events then do" (seed: u64) {
  set_time_limit(5m)
  with_random_records(seed, (both, rng) => {
    for _ in 0..3 {
      both.rehearse_and_record(both.suppose_at_random(edit rng))
      for _ in 0..3 { both.change_at_random(edit rng) }
    }
  })
}

test "rehearsed lists can be followed early, whether or not the events happen" (seed: u64) {
  set_time_limit(5m)
  with_random_records(seed, (both, rng) => {
    for _ in 0..rng.below(6) { both.change_at_random(edit rng) }
    supposed = both.suppose_at_random(edit rng)
    both.follow_lists(edit rng, supposed)

    for event in both.world.events(supposed) { _ = both.change(event) }
    both.compare()
    expect both.steps_to_do() == 0
    expect both.world.accounts.all(account => both.world.standing(account.id) is :safe)
  })
}

test "weak points agree with losing each person and device in the model" (seed: u64) {
  set_time_limit(5m)
  with_random_records(seed, (both, rng) => {
    for _ in 0..6 {
      both.compare_weak_points()
      for _ in 0..3 { both.change_at_random(edit rng) }
    }
  })
}

// ## Changes

test "moves agree with the model, and change no method or standing" (seed: u64) {
  set_time_limit(5m)
  with_random_records(seed, (both, rng) => {
    _ = both.change(:set_status(mirror.assistants[0], :leaving))

    // With fewer methods, more of the accounts are free to move.
    for way in copy both.world.ways {
      if rng.below(2) == 0 { _ = both.change(:write_off(way.id)) }
    }

    before = copy both.world
    for _ in 0..4 {
      for _ in 0..4 { both.move_at_random(edit rng) }
      both.compare()
    }

    both.compare_weak_points()
    expect both.world.ways == before.ways
    expect before.accounts.all(
      account => both.world.standing(account.id) == before.standing(account.id)
    )
  })
}

test "a name is refused exactly when its owner has another that's the same in capitals" (
  seed: u64,
) {
  set_time_limit(5m)
  with_mirror(seed, (both, rng) => {
    for _ in 0..60 { both.name_at_random(edit rng) }
    both.compare()
  })
}

test "an assistant removes a method exactly when its account is safe without it" (seed: u64) {
  set_time_limit(5m)
  with_random_records(seed, (both, rng) => {
    var ways = copy both.world.ways
    rng.shuffle(edit ways)
    for way in ways {
      both.change_at_random(edit rng)
      before = copy both.world
      if both.change(:remove_as_assistant(way.id)) == 204 {
        expect both.world.standing(way.account) is :safe and not both.world.is_worse_than(before)
      }
    }

    both.compare()
  })
}

test "three changes at once act as if they took turns" {
  third = each(0..6)
  with_server(() => {
    // Each of two phones opens a ring of two shared mailboxes. The shop has one, and its own phone.
    var both = Mirror(admin())
    (ann, bo) = (mirror.assistants[0], mirror.assistants[1])
    (work, home) = (both.add_account(:agency), both.add_account(:agency))
    (shop, phone) = (both.add_account(:acme), both.add_device(model.Device { owner: :acme }))
    anns = both.add_device(model.Device { owner: :agency, holder: ann })
    bos = both.add_device(model.Device { owner: :agency, holder: bo })
    links = [(work, anns), (home, bos), (shop, phone), (shop, work), (work, home), (home, work)]
    ways = links.map(((account, need)) => both.link(account, [need]) else panic("it's allowed"))
    others: List<model.Change> = [
      :remove(ways[1]),
      :remove(ways[3]),
      :remove(ways[4]),
      :write_off(ways[1]),
      :set_lost(bos, true),
      :set_status(bo, :left),
    ]
    both.race([:remove(ways[0]), :remove(ways[2]), others[third]])
  })
}

// ## Tokens

test "a token works until it's replaced, or its holder or anyone who knew it has left" (seed: u64) {
  set_time_limit(5m)
  with_server(() => {
    var rng = random.new(seed), history = tokens.History(admin())
    for _ in 0..24 {
      history.change_at_random(edit rng)
      history.compare()
    }
  })
}
