// Takes things along with all that they need, and adds up the room that they use.

// Something that's taken whole or not at all. Units are known by their positions in a list.
pub data Unit { size: Int, needs: List<Size> }

pub type Load { units: [Unit], pub readonly is_taken: List<Bool>, pub readonly used: Int = 0 }

pub fn Load.new(units: [Unit]) -> Load { Load { units, is_taken: List.filled(units.size, false) } }

// Takes a unit and all that it needs.
pub fn Load.add(edit self, first: Size) {
  var waiting: List<Size> = [first]
  while waiting.pop() is some(number) {
    if @is_taken[number] { continue }
    @is_taken[number] = true
    @used += @units[number].size
    waiting.extend(@units[number].needs)
  }
}
