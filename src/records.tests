// Device 1 stays, a leaver keeps device 2, and device 3 is gone. Methods are numbered from 0.
fn records_of(links: [(Int, Int, Int?)]) -> Records {
  devices: List<Device> = [
    Device { id: 1, custody: :with_staff, is_phone: true },
    Device { id: 2, custody: :kept_by_leaver, is_phone: true },
    Device { id: 3, custody: :gone, is_phone: true },
  ]
  methods = List.filled_by(links.size, id => {
    (account, first, second) = links[id]
    Method { id, account, first, second }
  })

  Records { devices, accounts: [10, 11], methods }
}

fn standing_of_10(links: [(Int, Int, Int?)]) -> Standing { records_of(links).reach().standing(10) }

test "an account stands as well as its best method" {
  expect standing_of_10([]) == :locked_out
  expect standing_of_10([(10, 3, none)]) == :locked_out
  expect standing_of_10([(10, 3, none), (10, 2, none)]) == :at_risk
  expect standing_of_10([(10, 2, none), (10, 1, none)]) == :safe
}

test "a method stands as badly as the worse of the two things that it needs" {
  expect standing_of_10([(10, 1, 2)]) == :at_risk
  expect standing_of_10([(10, 3, 1)]) == :locked_out
  expect standing_of_10([(10, 1, 11), (11, 2, none)]) == :at_risk
}

test "a method that leads back to its own account is no spare" {
  records = records_of([(10, 1, none), (10, 11, none), (11, 10, none)])
  expect records.is_last_way(0) and not records.is_last_way(1) and records.is_last_way(2)
}

test "a leaver's phone is no spare, but it can be the last way in" {
  both = records_of([(10, 1, none), (10, 2, none)])
  expect both.is_last_way(0) and not both.is_last_way(1)
  expect records_of([(10, 2, none)]).is_last_way(0)
  expect not records_of([(10, 3, none)]).is_last_way(0)
}
