import gestures { Cause, ExtraTime, Fault, Frames, Move, NearMiss, Reader, Timing }
import ./helpers { basics, boom, dash, fireball, heavy, jab, kick, play, punch, state_after, throw }

// The faults of the first move in the list, on the script's last frame.
fn faults(moves: [Move], script: Text, margin: Frames = 15) -> List<(Cause, Int)> {
  reader = Reader<1>.new(moves)
  misses = reader.near_misses(state_after(reader, script), margin)
  miss = misses.first_where(each => each.move == 0) else return []
  expect not miss.faults.is_empty()
  miss.faults.map(fault => (fault.cause, fault.frames))
}

test "each kind of bad timing is measured" {
  expect faults([fireball], "2 3*11 6P") == [(:late_step(2), 3)]
  expect faults([fireball], "2 3 6*10 6P") == [(:late_press, 2)]
  expect faults([throw], "5P*6 5PK") == [(:slow_chord, 4)]
  expect faults([boom], "4*35 6P") == [(:short_charge(0), 5)]
  expect faults([boom], "4*20 5*2 4*30 6P") == [(:long_slip(0), 2)]
  expect faults([dash], "6 5*9 6") == [(:late_step(2), 1)]
}

test "an attempt's faults are all listed, once each" {
  big = Move { ..fireball, buttons: punch | kick }
  expect faults([big], "2 3*9 6*9 6P*4 6PK")
    == [(:slow_chord, 2), (:late_step(2), 1), (:late_press, 5)]
}

test "a miss is only reported on the frame that ends the attempt" {
  expect faults([fireball], each("2 3*11 6", "2 3*11 6P*2", "")) == []
  expect faults([dash], each("6 5*9 6*2", "")) == []
  expect faults([Move { name: "jump", motion: "8" }], "8*2") == []
  expect faults([throw], "5P", margin: 254) == []
}

test "a match is no miss, and nor is an attempt beyond the margin" {
  expect faults([fireball], "2 3 6P") == []
  expect faults([fireball], "2 3*23 6P") == [(:late_step(2), 15)]
  expect faults([fireball], "2 3*24 6P") == []
  expect faults([fireball], "2 3*24 6P", margin: 60) == [(:late_step(2), 16)]
}

test "a wobble isn't blamed for a step that was made in time" {
  expect faults([fireball], "2 5*5 3 5*3 3 6*10 6P") == [(:late_press, 2)]
}

test "a full charge isn't called short because its start is forgotten" {
  expect faults([boom], "4 1 ".repeat(20) + "6*10 6P") == []
}

test "a full charge isn't called short when a wobble makes the step before it again" {
  lean = Move { ..boom, motion: "5 4(40) 6", timing: Timing { slip: 2 } }
  expect faults([lean], "5 4*2 ".repeat(30) + "6*10 6P") == []
  expect faults([Move { ..boom, motion: "2 1/2/3(70) 8" }], "2*2 1*2 ".repeat(30) + "8*10 8P") == []

  // A charge that's remembered in full is still measured, after any amount of earlier play.
  expect faults([lean], "2 8 ".repeat(20) + "5 4*2 ".repeat(3) + "5 4*30 6P")
    == [(:short_charge(1), 4)]
}

test "a skipped direction is named, and so is one that hadn't come by the press" {
  expect faults([fireball], "2 6P") == [(:missed_step(1), 0)]
  expect faults([fireball], "2 3P") == [(:missed_step(2), 0)]
  expect faults([boom], "4*40 4P") == [(:missed_step(1), 0)]
}

test "a direction that came too late isn't called missed, though the press had time for it" {
  patient = Timing { press: 28 }
  expect faults([Move { ..fireball, timing: patient }], "2 3*23 6P") == [(:late_step(2), 15)]
  expect faults([Move { ..fireball, timing: patient }], "2 3*25 6P") == []
  expect faults([Move { ..fireball, timing: Timing { press: 14 } }], "2 3*24 6*2 6P") == []
  expect faults([Move { ..boom, timing: patient }], "4*45 5*25 6P") == []
}

test "a late direction isn't called missed when the stick rolled through the next one first" {
  (super, slow) =
    (Move { name: "super", motion: "236236", buttons: punch }, "2*2 3*2 6*20 3*4 2*2 3*2 6P")
  expect play([super], slow).told() == ("", [])
  expect play([super], slow, ExtraTime { step: 16 }).chosen == "super@32"
}

test "a direction that the stick reached by rolling through the next is called late" {
  uppercut = Move { name: "uppercut", motion: "623", buttons: punch }
  (script, extra) = ("6*2 3*17 2*17 3P", ExtraTime { press: 26 })
  expect play([uppercut], script, extra).chosen == ""
  expect play([uppercut], script, extra).misses == [
    "36 uppercut: step 2 (down) came 10 frames late, and step 3 (down-forward) came 9 frames late",
  ]
}

test "a charge isn't stretched over directions that were made, to call one missed" {
  expect faults([Move { ..boom, motion: "4(45) 646" }], "4*45 6*14 4*6 6*9 4*6 5*10 5P") == []
}

test "a second try is judged by itself" {
  script = "2 3 6 5*30 2 6P"
  expect play([fireball], script).chosen == ""
  expect play([fireball], script).misses == ["34 fireball: step 2 (down-forward) was missed"]

  // The first may have been given up, or have been slow.
  expect faults([fireball], each("2 3 5*30 2 6P", "2 5*12 3*12 6 5*15 2 6P"))
    == [(:missed_step(1), 0)]
}

test "any return to the first direction can begin a second try, if that's the closer reading" {
  expect play([fireball], "2 5*15 3*15 2 6P").told()
    == (
      "",
      [
        "32 fireball: step 2 (down-forward) came 8 frames late, and step 3 (forward) came 8 frames late",
      ],
    )
  expect play([fireball], "2 5*15 3*16 2 6P").told()
    == ("", ["33 fireball: step 2 (down-forward) was missed"])
}

test "a direction that came before its charge was held is still missed" {
  expect faults([Move { ..boom, motion: "2 4(40) 6 8" }], "2 4 6 4*40 8P") == [(:missed_step(2), 0)]
}

test "a direction that was made and forgotten isn't called missed" {
  patient = ExtraTime { step: 52 }
  (long, short) = ("2 3 " + "2 1 ".repeat(16) + "6*12 6P", "2 3 " + "2 1 ".repeat(10) + "6*12 6P")
  expect play([fireball], each(long, short) + " 6*20", patient).chosen == ""
  expect play([fireball], long, patient).misses == []
  expect play([fireball], short, patient).misses == ["34 fireball: the press came 4 frames late"]
}

test "no direction is called missed if the attempt may have begun in forgotten inputs" {
  expect faults([boom], "4*3 1*3 ".repeat(20) + "4P") == []
  expect faults([Move { ..fireball, motion: "1/2 3 6" }], "1*3 2*3 ".repeat(20) + "6P") == []
  broken = "2 3 " + "4*5 2 ".repeat(20) + "4*20 6P"
  expect faults([Move { ..boom, motion: "2 3 4(20) 6" }], broken) == []
}

test "an attempt that's remembered in full has its missed direction named, after any play" {
  expect faults([fireball], "2 8 ".repeat(20) + "2 3P") == [(:missed_step(2), 0)]
  expect faults([fireball], "2 8 ".repeat(20) + "2 6P") == [(:missed_step(1), 0)]
  expect faults([boom], "4 8 ".repeat(20) + "5*20 4*40 4P") == [(:missed_step(1), 0)]
}

test "a fragment of a motion isn't taken for an attempt" {
  expect faults([fireball], each("2P", "6P", "3 6P")) == []
  expect faults([boom], "6P") == []
  expect faults([dash], "6 5") == []
}

test "a chord's presses agree on whether a direction was skipped" {
  big = Move { ..boom, motion: "4(2) 6", buttons: punch | kick }
  expect faults([big], "4*2 6*9 6P 4P 4PK", margin: 3) == [(:late_press, 3)]
  expect faults([big], "4*2 4P 6PK") == [(:missed_step(1), 0)]
}

const flip = Move { name: "flip", motion: "2(40) 7/8/9", buttons: punch | kick }

test "a chord's presses aren't called late, if both follow its late step" {
  script = "2*40 8*12 9K 9 8P"
  expect play([flip], script).chosen == ""
  expect play([flip], script).misses
    == ["54 flip: step 2 (up-back or up or up-forward) came 5 frames late"]
  expect play([flip], script, ExtraTime { step: 5 }).chosen == "flip@54"
}

test "a chord's charge isn't called short, if its slip explains both presses" {
  (burst, script) = (Move { ..flip, name: "burst", motion: "2(45)" }, "2*10 3*2 2*41 2K 2 2P")
  expect play([burst], script).chosen == ""
  expect play([burst], script).misses
    == ["55 burst: the stick slipped off step 1 (down) for 2 frames too long"]
  expect play([burst], script, ExtraTime { slip: 2 }).chosen == "burst@55"
}

test "each of a chord's presses may follow its own arrival, as it may in a match" {
  script = "2*40 8K 8*6 9*7 9P"
  expect faults([flip], script) == [(:slow_chord, 12)]
  expect play([flip], script, ExtraTime { chord: 12 }).chosen == "flip@54"
}

test "a gesture that matched and lost is told why" {
  expect faults([jab, fireball], "2 3 6P") == [(:outranked_by(1), 0)]
  expect faults([jab, throw], "5P 5PK") == [(:outranked_by(1), 0)]
  expect faults([throw, fireball], "2 3 6P 6PK") == [(:press_already_used, 0)]
}

test "a move that's waiting or coming out hasn't lost" {
  expect faults([jab, throw], each("5P", "5P*2", "5P*3", "5P 5 5P", "5P 5PK*2")) == []
}

test "a chord isn't called slow for a press that has made it, or a better move" {
  expect play(basics, "5PK 5*5 5P").chosen == "throw@0 jab@8"
  expect play(basics, "5PK 5*5 5P").misses
    == ["0 jab: throw took priority", "0 kick: throw took priority"]
  expect faults([throw, fireball], each("2 3 6P 6*5 6K", "2K*5 3 6P")) == []
}

test "a chord isn't called slow for a press that's in line as that chord" {
  burst = Move { name: "burst", buttons: punch | heavy, priority: 2, timing: Timing { chord: 20 } }
  expect faults([throw, burst], "5PK 5*5 5P") == []
}

test "a chord is called slow for a press that's only in line as a better move" {
  big = Move {
    ..fireball,
    name: "big",
    buttons: punch | heavy,
    priority: 3,
    timing: Timing { chord: 10 },
  }

  expect play([throw, fireball, big], "2 3 6P 6*4 6K").told()
    == ("fireball@12", ["7 throw: the presses were 3 frames too far apart"])
}

test "a chord is called slow for a press that made a lower move, or a new press of a spent button" {
  expect play(basics, "5P 5*5 5K").chosen == "jab@2 kick@8"
  expect play(basics, "5P 5*5 5K").misses == ["6 throw: the presses were 4 frames too far apart"]
  expect faults([throw], "5PK 5 5K 5*5 5P") == [(:slow_chord, 4)]
}

test "a move with one button is explained, whatever its press made" {
  expect faults([fireball, Move { ..jab, priority: 3 }], "2 3 6*10 6P") == [(:late_press, 2)]
}

fn explanations(script: Text) -> List<Text> {
  reader = Reader<1>.new([throw, fireball, Move { ..boom, motion: "4/7(40) 6" }])
  reader.near_misses(state_after(reader, script)).map(miss => reader.explain(miss))
}

test explanations {
  "2 3*9 6*10 6P"  => ["fireball: step 3 (forward) came 1 frame late, and the press came 2 frames late"]
  "2K*5 6PK"       => ["fireball: step 2 (down-forward) was missed", "throw: the presses were 3 frames too far apart"]
  "4*38 6P"        => ["boom: step 1 (back or up-back) needed holding for 2 frames more"]
  "4*20 5 4*20 6P" => ["boom: the stick slipped off step 1 (back or up-back) for 1 frame too long"]
  "2 3 6PK"        => ["throw: fireball took priority"]
  "2 3 6P 6PK"     => ["throw: one of its presses had already made a move"]
}

test "a made-up near miss may name a step or a winner that isn't there" {
  made_up = [Fault { cause: :missed_step(3) }, Fault { cause: :outranked_by(1) }]
  expect Reader<1>.new([fireball]).explain(NearMiss { move: 0, faults: made_up })
    == "fireball: step 4 was missed, and another move took priority"
}
