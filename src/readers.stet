// What the server remembers of each reader.
import codec
import sha256
import server/rules
import server/saved_state
import server/store
import ./device { Device }

// The hash of a reader's token, so that the saved data holds no tokens.
pub type ReaderId = [u8; 32]

pub type State { devices: store.Table<ReaderId, Device, store.OnDisk> = store.Table() }

pub State is store.Tables

pub const database = saved_state.Database<State>.new()

pub State is saved_state.Stored {
  fn rules(before: State, after: State, edit tx: saved_state.Tx) {
    devices_are_fixed = after.devices.all_old_rows(before.devices, _ => false)
    tx.guard_rule("a reader's limits never change", devices_are_fixed)
  }
}

fn id_of(token: Str) -> ReaderId { sha256.sha256(token) }

// Saves a new reader, and returns its token.
pub fn register(device: Device) -> Text {
  token = codec.hex(Random.bytes(16))
  database.change(rules.no_caller(), (state, _) => state.devices.insert(id_of(token), device))
  token
}
