test "the tune repeats its first three notes, one higher each time" {
  pitches = List.filled_by(9, step => for_step(step, 0)[0].from)
  expect pitches == [0.0, 2.0, 4.0, 2.0, 4.0, 7.0, 4.0, 7.0, 9.0]
}

test "every event has a sound, and none is loud" (event: Event) {
  notes = for_event(event, 2)
  expect not notes.is_empty() and notes.all(note => 0.0 < note.volume <= 0.35)
}
