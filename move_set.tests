test "a set has just the moves that were put in it, in any bank" (changes: List<(Bool, u8)>) {
  is_full = each(false, true)
  var set = if is_full { MoveSet<4>.all() } else { MoveSet<4>.empty() }
  var members = List.filled(256, is_full)
  for (is_added, move) in changes {
    if is_added { set.add(move) } else { set.remove(move) }
    members[move] = is_added
  }

  expect List.filled_by(256, move => set.has(move)) == members
  expect set
    == MoveSet<4>.of(List.filled_by(256, move => MoveId(move)).filter(move => members[move]))
}

expect not MoveSet<1>.all().has(64)
