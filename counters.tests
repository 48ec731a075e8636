test "every value counts down by one" {
  for value in 1..=255 {
    var counters = Counters {}
    counters.values[63] = u8(value)
    running = counters.advance(Counters {}, restart: 0, clear: 0, tick: 1 << 63)
    expect counters.values[63] == value - 1
    expect running == if value > 1 { 1 << 63 } else { 0 }
  }
}

test "each lane acts like a counter of its own" (
  values: [u8; 64],
  start_values: [u8; 64],
  restart: Lanes,
  clear: Lanes,
  tick: Lanes,
) {
  var counters = Counters { values }
  running = counters.advance(Counters { values: start_values }, restart, clear, tick)
  for lane, value in values {
    var expected = value
    if has(tick, lane) and value > 0 { expected = value - 1 }
    if has(clear, lane) { expected = 0 }
    if has(restart, lane) { expected = start_values[lane] }
    expect counters.values[lane] == expected
    expect has(running, lane) == (expected > 0)
  }
}

fn has(lanes: Lanes, lane: Lane) -> Bool { (lanes >> lane) & 1 == 1 }
