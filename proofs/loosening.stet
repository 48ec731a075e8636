// Why more time never takes a match away. This is about the rules alone.
import ../glossary { is_looser }
import ../input { button_count }
import ../moves { Move }
import ../notation { steps_of }
import ../rules { Game }

proof fn begins_as_often(
  loose: Game,
  eased: Move,
  strict: Game,
  move: Move,
  index: Int,
  frame: Int,
) {
  require is_looser(loose, eased, strict, move), frame < strict.inputs.size
  require every made in 0..frame {
    if strict.makes(move, index - 1, made) { loose.makes(eased, index - 1, made) }
  }

  claim if strict.begins(move, index, frame) { loose.begins(eased, index, frame) }
}

proof fn makes_as_often(
  loose: Game,
  eased: Move,
  strict: Game,
  move: Move,
  index: Int,
  frame: Int,
) {
  require is_looser(loose, eased, strict, move), frame < strict.inputs.size
  decreases max(frame + 1, 0)
  claim if strict.makes(move, index, frame) { loose.makes(eased, index, frame) }
  claim if strict.charge(move, index, frame) is some(less) {
    loose.charge(eased, index, frame) is some(more)
      and more.frames >= less.frames
      and more.slip >= less.slip
  }

  prove every made in 0..frame {
    if strict.makes(move, index - 1, made) { loose.makes(eased, index - 1, made) }
  } by {
    makes_as_often(loose, eased, strict, move, index - 1, made)
  }

  begins_as_often(loose, eased, strict, move, index, frame)
  if frame >= 0 { makes_as_often(loose, eased, strict, move, index, frame - 1) }
}

pub proof fn matches_as_often(loose: Game, eased: Move, strict: Game, move: Move, frame: Int) {
  require is_looser(loose, eased, strict, move), 0 <= frame < strict.inputs.size
  claim if strict.matches(move, frame) { loose.matches(eased, frame) }

  last = steps_of(move.motion).size - 1
  prove every made in 0..frame + 1 {
    if strict.makes(move, last, made) { loose.makes(eased, last, made) }
  } by {
    makes_as_often(loose, eased, strict, move, last, made)
  }

  prove every button in 0..button_count {
    strict.deadline(move, button, frame) <= loose.deadline(eased, button, frame)
  }
}
