// Takes things along with all that they need, and adds up the room that they use.

// Something that's taken whole or not at all. Units are known by their positions in a list.
pub data Unit { size: Int, needs: List<Size> }

pub type Load { units: [Unit], pub readonly is_taken: List<Bool>, pub readonly used: Int = 0 }

pub fn Load.new(units: [Unit]) -> Load { Load { units, is_taken: List.filled(units.size, false) } }

// Takes a unit and all that it needs. If the load would then be over `room`, it takes nothing, and
// returns false.
pub fn Load.add(edit self, first: Size, room: Int) -> Bool {
  var waiting: List<Size> = [first], added = List<Size>(), used = @used
  while waiting.pop() is some(number) {
    if @is_taken[number] { continue }
    unit = @units[number]
    if unit.size > room - used {
      for it in added { @is_taken[it] = false }
      return false
    }

    @is_taken[number] = true
    added.push(number)
    used += unit.size
    waiting.extend(unit.needs)
  }

  @used = used
  true
}

// `next` is the turn that ended the load.
pub data Outcome { load: Load, passed: Size, next: Size? }

// Takes each unit in turn, until one doesn't fit. One that never could is passed over.
pub fn fill(units: [Unit], turns: [Size], room: Int) -> Outcome {
  var load = Load(units), alone = Load(units), passed: Size = 0
  for number in turns {
    if load.add(number, room) { continue }
    if alone.add(number, room) { return Outcome { load, passed, next: number } }
    passed += 1
  }

  Outcome { load, passed, next: none }
}
