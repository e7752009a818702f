// Each device's key is worked out from the one fleet key, so the server keeps no list of devices,
// and a key that's taken from one device is no use as any other.
import error
import keys
import server/config
import server/rules
import server/saved_state
import /share/names { Model, Serial, to_32_bytes }
import /share/wire { DeviceKey }
import ./state { database, Fingerprint, State }

// The runtime won't start with a key of under 16 bytes.
pub fn read_key() -> keys.Key {
  Keys.get_signing_key("FLEET_KEY") else fail config.exit_error(2, "FLEET_KEY isn't set")
}

// Fails unless the data folder belongs to this key. One that belongs to none takes it. With any
// other key the server would hear no device, and would take that for their silence.
pub fn own_folder(fleet_key: keys.Key) {
  claim if succeeds {
    any fingerprint_of(key) returned fingerprint {
      identical(key, fleet_key)
        and (any saved_state.Database<State>.state(_) returned saved {
          saved.fingerprint == some(fingerprint)
        })
    }
  }

  fingerprint = fingerprint_of(fleet_key)
  if database.state().fingerprint is none {
    database.change(rules.no_caller(), (state, tx) => {
      // A server that can't start can't halt anything.
      claim saved_state.Tx.allow_when_full called

      tx.allow_when_full()
      state.adopt(fingerprint)
    })
  }

  if database.state().fingerprint != some(fingerprint) {
    fail config.exit_error(2, "FLEET_KEY isn't the key that the data folder was first started with")
  }
}

// Fingerprints are saved, so this message can never change. No device's identity is like it.
fn fingerprint_of(fleet_key: keys.Key) -> Fingerprint {
  :ok(bytes) =
    Keys.sign(fleet_key, "data folder") else fail error.other("the fleet key couldn't sign")
  to_32_bytes(bytes) else fail config.exit_error(2, "FLEET_KEY has to use SHA-256")
}

// Keys are built into devices, so this message can never change.
fn identity(model: Model, serial: Serial) -> keys.Message { "device {model} {serial}" }

pub fn device_key(fleet_key: keys.Key, model: Model, serial: Serial) -> DeviceKey {
  :ok(bytes) = Keys.sign(fleet_key, identity(model, serial))
    else fail error.other("the fleet key couldn't sign")
  to_32_bytes(bytes) else fail error.other("the fleet key has to use SHA-256")
}
