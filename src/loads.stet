// Takes things along with all that they need, and adds up the room that they use.

// Something that's taken whole or not at all. Units are known by their positions in a list.
pub data Unit { size: Int, needs: List<Size> }

pub type Load {
  pub readonly units: [Unit],
  pub readonly is_taken: List<Bool>,
  pub readonly used: Int = 0,
}
  claim @is_taken.size == @units.size
  // **Nothing counts twice,** and nothing goes uncounted.
  claim @used == size_of(@units, @is_taken)
  // **Whatever is taken has all that it needs.**
  claim every number, unit in @units {
    not @is_taken[number] or every need in unit.needs { @is_taken.get(need) == true }
  }

pub spec fn size_of(units: [Unit], is_taken: [Bool]) -> Int {
  range_list(0, units.size).sum(number => share_of(units, is_taken, number))
}

pub spec fn share_of(units: [Unit], is_taken: [Bool], number: Int) -> Int {
  if is_taken.get(number) == true { units.get(number)?.size else 0 } else { 0 }
}

pub fn Load.new(units: [Unit]) -> Load { Load { units, is_taken: List.filled(units.size, false) } }

// Takes a unit and all that it needs. If the load would then be over `room`, it takes nothing, and
// returns false.
pub fn Load.add(edit self, first: Size, room: Int) -> Bool {
  claim @units == old @units
  claim @used <= room or @used == old @used
  claim if result { @is_taken.get(first) == true } else { @is_taken == old @is_taken }

  var waiting: List<Size> = [first], added = List<Size>(), used = @used
  while waiting.pop() is some(number) {
    invariant @is_taken.size == @units.size and used == size_of(@units, @is_taken)
    invariant used <= room or used == @used  // Nothing is added past the room.
    invariant @is_taken.get(first) == true or waiting.has(first)
    invariant every it in added { (old @is_taken).get(it) == false }
    invariant every i in 0..@units.size { @is_taken[i] == ((old @is_taken)[i] or added.has(i)) }
    invariant every i, it in @units {
      not @is_taken[i]
        or every need in it.needs { @is_taken.get(need) == true or waiting.has(need) }
    }

    if @is_taken[number] { continue }
    unit = @units[number]
    if unit.size > room - used {
      for done, it in added {
        invariant every i in 0..@units.size {
          if (old @is_taken)[i] { @is_taken[i] } else { not @is_taken[i] or added[done..].has(i) }
        }

        @is_taken[it] = false
      }

      return false
    }

    spec before = @is_taken
    @is_taken[number] = true
    proof sum_differs_at(
      range_list(0, @units.size),
      number,
      i => share_of(@units, before, i),
      i => share_of(@units, @is_taken, i),
    )
    added.push(number)
    used += unit.size
    waiting.extend(unit.needs)
  }

  @used = used
  true
}

// `next` is the turn that ended the load.
pub data Outcome { load: Load, passed: Size, next: Size? }

// Takes each unit in turn, until one doesn't fit. One that never could is passed over.
pub fn fill(units: [Unit], turns: [Size], room: Int) -> Outcome {
  require room >= 0
  claim result.load.units == units and result.load.used <= room
  claim if result.next is some(number) { turns.has(number) }

  var load = Load(units), alone = Load(units), passed: Size = 0
  for number in turns {
    if load.add(number, room) { continue }
    if alone.add(number, room) { return Outcome { load, passed, next: number } }
    passed += 1
  }

  Outcome { load, passed, next: none }
}
