test "the load is the review region plus the audits" {
  expect Traffic { automatic: 90, review: 10 }.load(0.05, 1) == 0.145
  expect Traffic { automatic: 2, review: 1 }.load(0, 1) == 0.333334
}

test "traffic is counted by region, and is all review if there are no items" {
  cutoffs = Cutoffs.of(0.2, 0.8) else panic("they're apart")
  expect Traffic.of([0.1, 0.2, 0.5, 0.9], cutoffs) == Traffic { automatic: 3, review: 1 }
  expect Traffic.of([], cutoffs).load(0.05, 1) == 1
}

test automatic_needed {
  100, 0.05, 0.145    => 90
  100, 0.05, 0.144999 => 91
  100, 0.05, 0.05     => 100
  100, 1, 1           => 0
}

test "review gets what the audits leave of the capacity" {
  expect Traffic { automatic: 50, review: 50 }.affordable_chance(0.1, 0.3) == 0.5
  expect Traffic { automatic: 50, review: 50 }.affordable_chance(0.1, 0.1) == 0.1
  expect Traffic { automatic: 50, review: 0 }.affordable_chance(0.1, 0.1) == 1
}
