// What the search takes for granted about a board's turns, when it keeps just one of the pictures
// that they make of a solution. A turn says where each slot goes, and not turning is left out.

// Each turn makes a solution of a solution, and turning again makes none that one turn doesn't.
pub spec fn are_symmetries(turns: [List<Size>], across: [Size?], sides: Int) -> Bool {
  opaque
  every turn in turns {
    is_symmetry(turn, across, sides)
      and any back in turns { undoes(back, turn) and undoes(turn, back) }
      and every other in turns {
        undoes(other, turn) or any both in turns { is_one_after_another(both, other, turn) }
      }
  }
}

// It moves each space whole, with its sides in the same order, and keeps touching slots together.
pub spec fn is_symmetry(turn: [Size], across: [Size?], sides: Int) -> Bool {
  opaque
  3 <= sides <= 4 and turn.size == across.size and every slot, to in turn {
    to < turn.size
      and to / sides == turn[slot - slot % sides] / sides
      and to % sides == (turn[slot - slot % sides] + slot) % sides
      and if across[slot] is some(other) { other < turn.size and across[to] == turn[other] }
  }
}

pub spec fn undoes(back: [Size], turn: [Size]) -> Bool {
  opaque
  every slot, to in turn { back.get(to) == slot }
}

pub spec fn is_one_after_another(both: [Size], second: [Size], first: [Size]) -> Bool {
  opaque
  every slot, to in first { both.get(slot) == second.get(to) }
}

pub fn check_turns(turns: [List<Size>], across: [Size?], sides: Int) -> Bool {
  claim if result { are_symmetries(turns, across, sides) }

  turns.all(turn => check_turn(turn, across, sides))
    and turns.all(turn => turns.any(back => goes_back(back, turn) and goes_back(turn, back)))
    and turns.all(turn => turns.all(other => {
      goes_back(other, turn) or turns.any(both => goes_on(both, other, turn))
    }))
}

fn check_turn(turn: [Size], across: [Size?], sides: Int) -> Bool {
  claim result == is_symmetry(turn, across, sides)

  if not (3 <= sides <= 4) or turn.size != across.size { return false }
  for slot, to in turn {
    first = turn[slot - slot % sides]
    if to >= turn.size or to / sides != first / sides or to % sides != (first + slot) % sides {
      return false
    }

    if across[slot] is some(other) and (other >= turn.size or across[to] != turn[other]) {
      return false
    }
  }

  true
}

fn goes_back(back: [Size], turn: [Size]) -> Bool {
  claim result == undoes(back, turn)

  for slot, to in turn {
    if back.get(to) != slot { return false }
  }

  true
}

fn goes_on(both: [Size], second: [Size], first: [Size]) -> Bool {
  claim result == is_one_after_another(both, second, first)

  for slot, to in first {
    if both.get(slot) != second.get(to) { return false }
  }

  true
}
