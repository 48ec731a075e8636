test "every value counts down by one" {
  for value in 1..=255 {
    var counters = Counters {}
    counters.values[63] = u8(value)
    ticked = counters.minus(Counters { values: [1; 64] })
    expect ticked.values[63] == value - 1
    expect ticked.running() == if value > 1 { 1 << 63 } else { 0 }
  }
}

test "each lane acts like a counter of its own" (a: Counters, b: Counters, lanes: Lanes) {
  expect a.largest() == a.values.max()
  for lane, value in a.values {
    other = b.values[lane]
    expect a.minus(b).values[lane] == max(Int(value) - other, 0)
    expect has(a.running(), lane) == (value > 0)
    expect a.restarted(lanes, b).values[lane]
      == if has(lanes, lane) { max(value, other) } else { value }
    expect a.only(lanes).values[lane] == if has(lanes, lane) { value } else { 0 }
    expect a.max(b).values[lane] == max(value, other)
  }
}

test "a threshold looks at the lane below" (
  counters: Counters,
  thresholds: Counters,
  starts: Counters,
) {
  for lane, value in counters.restarted_under(thresholds, starts).values {
    below = counters.values[if lane == 0 { 63 } else { lane - 1 }]
    start = if below < thresholds.values[lane] { starts.values[lane] } else { 0 }
    expect value == max(counters.values[lane], start)
  }
}

fn has(lanes: Lanes, lane: Lane) -> Bool { (lanes >> lane) & 1 == 1 }
