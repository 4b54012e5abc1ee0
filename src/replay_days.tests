import ./helpers { available, march, out }

test "at 0.4 a day, the days out in the replay are 1, 0, 1, 0, 0" {
  earlier = [available(1, 1), out(2, 0), available(3, 1), available(4, 0), available(5, 0)]
  recent = [out(6, 0), out(7, 0), available(8, 0), out(9, 0), out(10, 0), out(11, 0)]
  expect days_to_replay(earlier[..] + recent, march(6))
    == [out(6, 1), out(7, 0), available(8, 0), out(9, 1), out(10, 0), out(11, 0)]
}

test "a sold-out day that counts is replayed as it was, and is part of the average" {
  expect days_to_replay([available(1, 2), out(2, 10), out(3, 1)], march(1))
    == [available(1, 2), out(2, 10), out(3, 6)]
}

test "nothing is replayed if no recent day counts" {
  expect days_to_replay([available(1, 2), out(2, 2), out(3, 0)], march(2)).is_empty()
}
