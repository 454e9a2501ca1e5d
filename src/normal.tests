fn normal_of(lengths: [Duration]) -> Normal { learn(lengths) else panic("no lengths") }

test "a gap is steady after five close nights, and not before" {
  expect learn([]) is none
  expect normal_of([10s, 10s, 10s, 10s]) == Normal { typical: 10s, tolerance: none, nights: 4 }
  expect normal_of([10s; 5]) == Normal { typical: 10s, tolerance: 500ms, nights: 5 }
  expect normal_of([10s, 14s]).typical == 12s
}

test "the tolerance grows with the spread, until the gap isn't steady" {
  expect normal_of([9.5s, 9.8s, 10s, 10.5s, 10.5s]).tolerance == 2s
  expect normal_of([9.4s, 9.8s, 10s, 10.6s, 10.6s]).tolerance is none
  expect normal_of([95s, 98s, 100s, 105s, 105s]).tolerance == 20s
  expect normal_of([94s, 98s, 100s, 106s, 106s]).tolerance is none
}

test "one wild night in five changes nothing, and two make the gap unsteady" (wild: Duration) {
  expect normal_of([10s, wild, 10s, 10s, 10s]) == normal_of([10s; 5])
  expect normal_of([10s, 30s, 10s, 40s, 10s]).tolerance is none
}

test "only a steady gap can be out of step" {
  steady = normal_of([10s; 5])
  expect [9.4s, 9.5s, 10.5s, 10.6s].map(length => steady.deviation(length))
    == [-600ms, none, none, 600ms]
  expect normal_of([10s]).deviation(50s) is none
}

test "a hold overruns both the plan and the normal, by a minute and by a quarter" {
  expect not is_hold(70s, 10s, none) and is_hold(71s, 10s, none) and is_hold(-71s, 10s, none)
  expect not is_hold(25m, 20m, none) and is_hold(25m + 1s, 20m, none)
  expect not is_hold(100s, 10s, normal_of([40s])) and not is_hold(100s, 40s, normal_of([10s]))
}

test "a cue that's late three nights in ten is still steady, so it's still listed" {
  expect normal_of(List.filled(14, 10s) + List.filled(6, 13s)).deviation(13s) == 3s
}
