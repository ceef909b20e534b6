test "a time is called enough up to 600 s, and beyond that is only what may be needed" {
  expect advise(true, none, 1200, Area {}) == :enough(600)
  expect advise(false, none, 1200, Area {}) == :too_tight
  expect advise(each(true, false), none, 1201, Area {}) == :may_need(601)
  expect advise(false, 1200, 1201, Area {}) == :enough(600)
}

test "the time for full swelling is advised over one that has worked only where there's no area" {
  expect advise(false, 20, 15, Area {}) == :enough(8)
  expect advise(false, 20, 15, Area { ceiling: 9000 }) == :enough(10)
}
