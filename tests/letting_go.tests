// Moves that can be finished by letting go of their button.
import gestures { Move, Reader, State }
import ./helpers { frames, kick, punch, slash }

const moves = [
  Move { name: "Fireball", motion: "236", buttons: punch, priority: 2, on_release: true },
  Move { name: "Boom", motion: "4(45) 6", buttons: slash, priority: 2, on_release: true },
  Move { name: "Hurricane", motion: "214", buttons: kick, priority: 2 },
  Move { name: "Super", motion: "236236", buttons: punch, priority: 3, on_release: true },
]

test "the option needs a motion and exactly one button" {
  unfit = each(
    Move { name: "Jab", buttons: punch },
    Move { name: "Blank", motion: " ", buttons: punch },
    Move { name: "Dash", motion: "656" },
    Move { name: "Big Fireball", motion: "236", buttons: punch | kick },
  )
  expect Reader<1>.new(moves + [unfit]).move_count() == 5
  expect Reader<1>.new(moves + [Move { ..unfit, on_release: true }]) fails :unfit_for_release(name)
    and name == unfit.name
}

test "lists that differ in the option don't continue each other's states" {
  var toggled = copy moves[..]
  id = each(0..4)
  toggled[id].on_release = not moves[id].on_release
  readers = [Reader<1>.new(moves), Reader<1>.new(toggled)]
  first = each(0, 1)
  var state = State<1>.new()
  for input in frames("2 3") { _ = readers[first].advance(edit state, input) }

  expect not readers[1 - first].can_continue(state)
  expect readers[1 - first].advance(edit state, frames("6P")[0]) is none
}
