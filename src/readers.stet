// What the server remembers of each reader.
import codec
import sha256
import server/rules
import server/saved_state
import server/store
import ./device { Device, Limits }
import ./names { Item, Names }
import ./refusal { Refusal }

const batch_size = 2_000  // names in one change, so that other writers don't wait long

// The hash of a reader's token, so that the saved data holds no tokens.
pub type ReaderId = [u8; 32]

pub data Reader { id: ReaderId, device: Device }

pub data SavedName { item: Item, path: Text }

data Batch { names: List<SavedName> }

pub type State {
  devices: store.Table<ReaderId, Limits, store.OnDisk> = store.Table(),

  // A reader's names, in the order that they were given. A key has the position of its first name.
  batches: store.Table<(ReaderId, Int), Batch, store.OnDisk> = store.Table(),
}

pub State is store.Tables

pub const database = saved_state.Database<State>.new()

pub State is saved_state.Stored {
  fn rules(before: State, after: State, edit tx: saved_state.Tx) {
    devices_are_fixed = after.devices.all_old_rows(before.devices, _ => false)
    kept_devices = tx.keeps_rule("a reader's limits never change", devices_are_fixed)
    proved require kept_devices

    names_are_fixed = after.batches.all_old_rows(before.batches, _ => false)
    kept_names = tx.keeps_rule("a saved name is never changed or removed", names_are_fixed)
    proved require kept_names
  }
}

pub fn id_of(token: Str) -> ReaderId { sha256.sha256(token) }

// Saves a new reader, and returns its token.
pub fn register(limits: Limits) -> Text {
  token = codec.hex(Random.bytes(16))
  database.change(rules.no_caller(), (state, _) => state.devices.insert(id_of(token), limits))
  token
}

pub fn find(token: Str) -> Reader? {
  claim if succeeds and result is some(reader) { reader.id == id_of(token) }

  id = id_of(token)
  limits = try store.read_state(database.state(), state => state.devices.get(id))
  Reader { id, device: Device(limits) }
}

pub fn saved_names(id: ReaderId) -> List<SavedName> {
  claim if succeeds {
    any State.names_of(_, asked) returned names { asked == id and names == result }
  }

  store.read_state(database.state(), state => state.names_of(id))
}

spec fn State.holds(self, id: ReaderId, name: SavedName) -> Bool {
  any start: Int {
    @batches.row((id, start)) is some(batch) and batch.names.has(name)
  }
}

fn State.names_of(self, id: ReaderId) -> List<SavedName> {
  // **Reading back** gives every name that's saved for the reader, and nobody else's.
  claim every name: SavedName { result.has(name) == @holds(id, name) }

  keys = @batches.keys_in(:under(id))
  prove every key in keys { key.0 == id }
  prove every start: Int {
    if @batches.row((id, start)) is not none { keys.has((id, start)) }
  }

  var names = List<SavedName>()
  for done, key in keys {
    invariant every name in names { @holds(id, name) }
    invariant every i in 0..done {
      @batches.row(keys[i]) is some(batch) and every name in batch.names { names.has(name) }
    }

    batch = @batches.get(key) else panic("a listed key has a row")
    prove @batches.row((id, key.1)) == batch
    names.append(batch.names)
  }

  names
}

pub fn restore(device: Device, saved: [SavedName]) -> Names {
  // A returning reader starts with every name that was saved for them.
  claim result.device == device
  claim every name in saved { result.paths.get(name.item) == name.path }
  claim result.paths.size == saved.size
  claim every i, name in saved { result.paths.key_at(i) == name.item }

  var names = Names(device)
  for name in saved {
    if not names.add(name.item, name.path) { panic("each saved name was accepted once before") }
  }

  names
}

// Saves the names after the first `saved_count`. If this stops partway, what's saved is a mapping
// that the next visit carries on from.
pub fn save_names(id: ReaderId, names: Names, saved_count: Size) {
  // **Saving** leaves out none of the new names.
  claim if succeeds {
    every i in saved_count..names.paths.size {
      was_saved(id, names.paths.key_at(i), names.paths.value_at(i))
    }
  }

  for start in saved_count..names.paths.size by batch_size {
    batch = Batch {
      names: List.filled_by(min(batch_size, names.paths.size - start), i => SavedName {
        item: names.paths.key_at(start + i),
        path: names.paths.value_at(start + i),
      }),
    }

    save_batch(id, start, batch)
  }
}

pub spec fn was_saved(id: ReaderId, item: Item, path: Text) -> Bool {
  any save_batch(reader, _, batch) returned _ {
    reader == id and batch.names.has(SavedName { item, path })
  }
}

fn save_batch(id: ReaderId, start: Int, batch: Batch) {
  claim if succeeds { State.append(_, id, start, batch) returned true }

  was_next = database.change(rules.no_caller(), (state, _) => state.append(id, start, batch))
  if not was_next { fail Refusal.busy }
}

// Returns false if another visit has saved names since these were chosen, since they might clash.
fn State.append(edit self, id: ReaderId, start: Int, take batch: Batch) -> Bool {
  claim result == ((old @batches).row((id, start)) is none)
  claim if result {
    every name in batch.names { @holds(id, name) }
  }

  if @batches.has((id, start)) { return false }
  @batches.insert((id, start), batch)
  true
}
