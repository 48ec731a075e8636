// The moves that a game allows on one frame.
import ./moves { MoveId }

const word_size = 64

// A plain value with a bit for each move, and room for as many as a `Reader<banks>` can have. It
// only holds their positions in the list, so it isn't tied to one reader.
pub type MoveSet<banks> { words: [u64; banks] }

MoveSet is Equal

pub fn MoveSet.empty<banks>() -> MoveSet<banks> {
  claim every move: MoveId { not result.has(move) }

  MoveSet { words: [0; banks] }
}

pub fn MoveSet.all<banks>() -> MoveSet<banks> {
  claim every move in 0..banks * word_size { result.has(move) }

  MoveSet { words: [~u64(0); banks] }
}

pub fn MoveSet.of<banks>(members: [MoveId]) -> MoveSet<banks> {
  require members.all(move => move < banks * word_size)
  claim every move: MoveId { result.has(move) == members.has(move) }

  var set = MoveSet<banks>.empty()
  for move in members { set.add(move) }
  set
}

pub inline fn MoveSet.has<banks>(self, move: MoveId) -> Bool {
  move < banks * word_size and (@words[move / word_size] >> (move % word_size)) & 1 != 0
}

// Whether each move is in it, as rules.stet has a set.
internal spec fn MoveSet.members<banks>(self) -> [Bool] {
  opaque

  claim result.size == banks * word_size
  claim every move in 0..banks * word_size { result[move] == @has(move) }

  range_list(0, banks * word_size).map(move => @has(move))
}

pub spec fn members_of<banks>(set: MoveSet<banks>?) -> [Bool]? { (try set).members() }

pub fn MoveSet.add<banks>(edit self, move: MoveId) {
  require move < banks * word_size
  claim every other: MoveId { @has(other) == (other == move or (old self).has(other)) }

  @words[move / word_size] |= u64(1) << (move % word_size)
}

pub fn MoveSet.remove<banks>(edit self, move: MoveId) {
  require move < banks * word_size
  claim every other: MoveId { @has(other) == (other != move and (old self).has(other)) }

  @words[move / word_size] &= ~(u64(1) << (move % word_size))
}
