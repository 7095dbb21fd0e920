test "an interval ignores octaves and which note is higher" {
  expect interval(60, 67) == 7 and interval(79, 60) == 7
  expect interval(60, 60) == 0 and interval(48, 72) == 0
}

test "a scale reaches below its tonic, and to both ends of a range" {
  expect Scale.major(62).pitches_in(Range { low: 57, high: 66 }) == [57, 59, 61, 62, 64, 66]
  expect Scale.minor(69).pitches_in(Range { low: 0, high: 5 }) == [0, 2, 4, 5]
  expect Scale.major(60).pitches_in(Range { low: 61, high: 61 }).is_empty()
}

test "a minor scale has no raised sixth or seventh" {
  expect Scale.minor(57).pitches_in(Range { low: 57, high: 69 }) == [57, 59, 60, 62, 64, 65, 67, 69]
}
