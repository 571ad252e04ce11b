test "an entry's time runs from 1970 to five minutes from now" {
  (first, last) = (Moment.epoch(), Clock.now() + 5m)
  expect checked("at", first) == first and checked("at", last) == last
  expect checked("at", each(first - 1us, last + 1s)) fails error.Error { status: 400, .. }
}
