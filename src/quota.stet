// An open download takes memory for each of its names, and a reader's limits decide how many there
// are. This keeps one address from taking all of it.
import ./naming

const max_open_names = 2 * naming.max_names  // in all of one address's connections

pub shared port Quotas = OpenNames { reserve, release }

pub type OpenNames { by_caller: Map<u64, Int> = Map() }

pub unique type Share { caller: u64, count: Size } cleanup Quotas.release(caller, count)

pub fn OpenNames.new() -> OpenNames { OpenNames {} }

fn OpenNames.reserve(edit self, caller: u64, count: Size) -> Share? {
  held = @by_caller.get(caller) else 0
  if held > max_open_names - count { return none }
  @by_caller[caller] = held + count
  Share { caller, count }
}

fn OpenNames.release(edit self, caller: u64, count: Size) {
  held = @by_caller.get(caller) else 0
  if held > count { @by_caller[caller] = held - count } else { _ = @by_caller.swap_remove(caller) }
}

test "an address has room again once its share is dropped" with Quotas = OpenNames() {
  var share = Quotas.reserve(1, max_open_names)
  expect share is not none
  expect Quotas.reserve(1, 1) is none
  expect Quotas.reserve(2, 1) is not none

  share = none
  expect Quotas.reserve(1, max_open_names) is not none
}

test "dropping one of an address's shares frees just that one" with Quotas = OpenNames() {
  _kept = Quotas.reserve(1, 10)
  dropped = Quotas.reserve(1, 5)
  _ = take dropped
  expect Quotas.reserve(1, max_open_names - 9) is none
  expect Quotas.reserve(1, max_open_names - 10) is not none
}
