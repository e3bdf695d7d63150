import ../samples { faulty, specification }

test "a job's remakes stop at the quota" {
  var state = sample_state()
  viewer = viewer_of("ann")
  submission = Submission { measured: faulty, specification }
  for replaces in 0..20 {
    _ = state.add_remake(viewer, 1, replaces, submission, Moment.epoch())
  }

  expect state.add_remake(viewer, 1, 20, submission, Moment.epoch()) fails error.Error {
    status: 409,
    ..,
  }
}
