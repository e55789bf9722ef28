fn steps_at(edit pace: Pace, now: F64, is_playing: Bool = false) -> Int {
  pace.begin_frame(now)
  pace.end_frame(is_playing)
}

test "frames that come a little early or late still get their steps evenly, even after a slow one" {
  (frames_to_a_step, start) = (each(1, 2), each(0.0, 5000.0))
  var pace = Pace(0.0)
  _ = steps_at(edit pace, start)
  for frame in 1..=600 {
    now = start + F64(frame) * 1000.0 / F64(60 * frames_to_a_step) + F64(frame % 3 - 1) * 2.0
    expect steps_at(edit pace, now) == if frame % frames_to_a_step == 0 { 1 } else { 0 }
  }
}

test "a slow frame gets a quarter of a second's steps, or in a game a second's, and owes no more" {
  (is_playing, steps) = each((false, 15), (true, 60))
  var pace = Pace(0.0)
  expect steps_at(edit pace, 3000.0, is_playing: is_playing) == steps
  expect steps_at(edit pace, 3100.0, is_playing: is_playing) == 6
}

test "a frame gets no steps for an absence, or for a frame that was never ended" {
  var pace = Pace(0.0)
  pace.begin_frame(9000.0)
  pace.begin_frame(69_100.0)
  pace.leave_out(1m)
  expect pace.end_frame(true) == 6
}

test steps_missed_in {
  1.5s => 90
  2m   => 7200
  10m  => 7200
}
