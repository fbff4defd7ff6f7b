fn cutoffs_at(reject_up_to: Score?, accept_from: Score?) -> Cutoffs {
  Cutoffs.of(reject_up_to, accept_from) else panic("the test's regions overlap")
}

test "a score on a cutoff is decided automatically" {
  cutoffs = cutoffs_at(0.2, 0.8)
  expect cutoffs.region(0.2) == :automatic(:reject)
  expect cutoffs.region(0.21) == :review and cutoffs.region(0.79) == :review
  expect cutoffs.region(0.8) == :automatic(:accept)
  expect cutoffs.cutoff(:reject) == 0.2 and cutoffs.cutoff(:accept) == 0.8
}

test "closed regions hold no score, however extreme" {
  score = each(-F64.infinity(), 0.0, F64.infinity())
  expect Cutoffs.closed().region(score) == :review
}

test "cutoffs that meet or cross are refused" {
  expect Cutoffs.of(0.5, 0.5) is none
  expect Cutoffs.of(0.6, 0.5) is none
  expect Cutoffs.of(-0.0, 0.0) is none
}

test "both zeros fall in the same region" {
  expect cutoffs_at(none, 0.0).region(-0.0) == :automatic(:accept)
  expect cutoffs_at(-0.0, none).region(0.0) == :automatic(:reject)
}
