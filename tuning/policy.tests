const usual = Policy {
  accept_error_target: 0.01,
  reject_error_target: 0.02,
  capacity: 0.2,
  priority: :error_targets,
}

test "the defaults make a workable policy" {
  expect usual.problem() is none
  expect usual.error_target(:accept) == 0.01 and usual.error_target(:reject) == 0.02
}

test "the defaults are the ones that the README gives" {
  expect usual.audit_share == 0.05 and usual.min_verdicts == 30 and usual.confidence is :p95
  expect usual.window == 100_000 and usual.load_window == 2000 and usual.patience == 10_000
  expect usual.recent_window is none
}

test "audits are required, and have to fit the capacity" {
  expect Policy { ..usual, audit_share: 0 }.problem() == :no_audits
  expect Policy { ..usual, audit_share: 0.2 }.problem() is none
  expect Policy { ..usual, audit_share: 0.200001 }.problem() == :audits_exceed_capacity
}

test "a ticket has to become overdue before it's forgotten" {
  expect Policy { ..usual, window: 50, patience: 49 }.problem() is none
  expect Policy { ..usual, window: 50, patience: 50 }.problem() == :patience_exceeds_window
}
