import ./steps { Add, OneField, Rename, Split }

// With so few names, generated steps often reuse one.
type Slot = a | b | c
type Move = add(Slot) | remove(Slot) | rename(Slot, Slot) | split(Slot, Slot, Slot)
type Moves = List<Move> where it.size <= 40

// Gives each new field a number, which it keeps when it's renamed.
data Numbering { numbers: Map<Slot, Int> = Map(), made: Int = 0 }

fn Numbering.make(edit self, slot: Slot) {
  @numbers[slot] = @made
  @made += 1
}

// Returns none if the move doesn't fit.
fn Numbering.follow(edit self, move: Move) -> Step? {
  match move {
    :add(at) => {
      if @numbers.has(at) { return none }
      @make(at)
      :add(Add { field: at.name, kind: :text })
    }
    :remove(at) => {
      _ = try @numbers.swap_remove(at)
      :remove(OneField { field: at.name })
    }
    :rename(at, to) => {
      if @numbers.has(to) { return none }
      @numbers[to] = try @numbers.swap_remove(at)
      :rename(Rename { field: at.name, to: to.name })
    }
    :split(at, first, second) => {
      if first == second or [first, second].any(it => it != at and @numbers.has(it)) { return none }
      _ = try @numbers.swap_remove(at)
      @make(first)
      @make(second)
      :split(Split { field: at.name, separator: " ", first: first.name, second: second.name })
    }
  }
}

test "a field keeps its origin, and no other field ever has it" (moves: Moves) {
  var numbering = Numbering {}, history = List<Step>(), seen = List<(Int, Origin)>()
  for move in moves {
    history.push(numbering.follow(move) else continue)
    for slot, number in numbering.numbers {
      origin = Origin.of(slot.name, history)
      expect seen.all(((other, its_origin)) => (other == number) == (its_origin == origin))
      seen.push((number, origin))
    }
  }
}
