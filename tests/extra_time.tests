import gestures { ExtraTime, Reader, State }
import ./helpers { Takeover, boom, fireball, frames, jab, nothing, plain_heavy, play, throw }

const moves = [jab, fireball, boom, throw]

test "each kind of extra time adds to the move's own allowance" {
  expect play(moves, "2 3*12 6P*9", ExtraTime { step: 3 }).chosen == "jab@15"
  expect play(moves, "2 3*12 6P*9", ExtraTime { step: 4 }).chosen == "fireball@13"
  expect play(moves, "2 3 6*12 6P*9", ExtraTime { press: 3 }).chosen == "jab@16"
  expect play(moves, "2 3 6*12 6P*9", ExtraTime { press: 4 }).chosen == "fireball@14"
  expect play(moves, "5P*6 5PK*9", ExtraTime { chord: 3 }).chosen == "jab@5"
  expect play(moves, "5P*6 5PK*9", ExtraTime { chord: 4 }).chosen == "throw@6"
  expect play(moves, "4*20 5*4 4*20 6P*9", ExtraTime { slip: 3 }).chosen == "jab@46"
  expect play(moves, "4*20 5*4 4*20 6P*9", ExtraTime { slip: 4 }).chosen == "boom@44"
}

test "the longest allowances are exact too, and a longer one is refused" {
  most = ExtraTime { step: 246, press: 246, chord: 252, slip: 254 }
  expect play([fireball], "2 3*254 6*254 6P", most).chosen == "fireball@509"
  expect play([fireball], each("2 3*255 6P", "2 3 6*255 6P"), most).chosen == ""
  expect play([throw], "5P*254 5PK 5*300 5P*255 5PK", most).chosen == "throw@254"
  expect play([boom], "4*20 5*254 4*20 6P", most).chosen == "boom@294"
  expect play([boom], "4*20 5*255 4*20 6P", most).chosen == ""
  expect Reader<1>.new([boom], ExtraTime { ..most, step: 247 }) fails :allowance_too_long("boom")
}

test "a setting can change in the middle of a gesture" {
  strict = Reader<1>.new([boom])
  relaxed = Reader<1>.new([boom], ExtraTime { press: 20 })
  var state = State<1>.new()
  for input in frames("4*20") { expect strict.advance(edit state, input) is none }
  for input in frames("4*20 6*28") { expect relaxed.advance(edit state, input) is none }
  expect relaxed.advance(edit state, frames("6P")[0]) == 0
}

// Plays the first script with plenty of extra time, and the second with none.
fn move_after_tightening(relaxed_script: Text, strict_script: Text) -> Int? {
  relaxed = Reader<1>.new([fireball], ExtraTime { step: 12 })
  strict = Reader<1>.new([fireball])
  var state = State<1>.new(), chosen: Int? = none
  for input in frames(relaxed_script) { _ = relaxed.advance(edit state, input) }
  for input in frames(strict_script) { chosen = strict.advance(edit state, input) }
  chosen
}

test "a running allowance keeps its length, even if its step is made again" {
  expect move_after_tightening("2 3", "3*19 6P") == 0
  expect move_after_tightening("2 3", "3*20 6P") is none
  expect move_after_tightening("2 3", "5 3*18 6P") == 0
  expect move_after_tightening("2 3", "5 3*19 6P") is none
  expect move_after_tightening("2", "2*3 5*16 3 6P") == 0
  expect move_after_tightening("2", "2*3 5*17 3 6P") is none
}

// With one more frame on both settings, the wobble back to down-forward is in time to count.
test "more time doesn't cost a gesture whose setting is then turned down" {
  more = each(0, 1)
  settings = [(0, "2"), (12, "5*6 3"), (0, "5 3 5*15 6P")]
  var state = State<1>.new(), chosen: Int? = none
  for (step, script) in settings {
    reader = Reader<1>.new([fireball], ExtraTime { step: step + more })
    for input in frames(script) { chosen = reader.advance(edit state, input) }
  }

  expect chosen == 0
}

test "a late step is measured by the timing of the reader that has taken over" {
  takeover = Takeover { frame: 12, moves: [fireball], extra: ExtraTime { step: 2 } }
  expect play([fireball], "2 3*11 6P", takeover: takeover).told()
    == ("", ["12 fireball: step 3 (forward) came 1 frame late"])
}

test "an early gesture is measured by the buffer that it had when it matched" {
  takeover = Takeover { frame: 1, moves: [plain_heavy], extra: ExtraTime { buffer: 10 } }
  expect play([plain_heavy], "5H", ExtraTime { buffer: 2 }, [nothing(0, 5)], takeover).told()
    == ("", ["2 heavy: it wasn't allowed", "6 heavy: it was made 4 frames too early"])
}
