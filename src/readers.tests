const id: ReaderId = [7; 32]

fn batch_of(path: Str) -> Batch {
  Batch { names: [SavedName { item: Item { source: "a", role: :file }, path }] }
}

// Returns whether the rules allow this edit, starting from one reader who has one name.
fn is_allowed(make_edit: fn(edit State)) -> Bool {
  var before = State {}
  before.devices.insert(id, Limits {})
  expect before.append(id, 0, batch_of("a"))

  var after = copy before, tx = saved_state.fake_tx("", Moment.epoch())
  make_edit(edit after)
  saved_state.run_rules(before, after, edit tx)
  tx.broken_rule is none
}

test "names can be added, and nothing can be changed or removed" {
  expect is_allowed(state => { expect state.append(id, 1, batch_of("b")) })
  expect not is_allowed(state => state.batches.put((id, 0), batch_of("b")))
  expect not is_allowed(state => state.batches.remove((id, 0)))
  expect not is_allowed(state => state.devices.put(id, Limits { ignores_case: true }))
}

test "names that were chosen before another visit saved its own are refused" {
  var state = State {}
  expect state.append(id, 0, batch_of("a"))
  expect not state.append(id, 0, batch_of("b"))
}

test "a reader's names are read back in the order that they were given, without anyone else's" {
  var state = State {}
  for start in [0, 1, 256, 2_000, 70_000] {
    expect state.append(id, start, batch_of("{start}"))
    for other in [6, 8] {
      expect state.append([u8(other); 32], start, batch_of("other"))
    }
  }

  expect state.names_of(id).map(name => name.path) == ["0", "1", "256", "2000", "70000"]
}
