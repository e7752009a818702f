// Each device's key is worked out from the one fleet key, so the server keeps no list of devices,
// and a key that's taken from one device is no use as any other.
import error
import keys
import server/config
import /share/names { Model, Serial }
import /share/wire { DeviceKey }

// The runtime won't start with a key of under 16 bytes.
pub fn read_key() -> keys.Key {
  Keys.get_signing_key("FLEET_KEY") else fail config.exit_error(2, "FLEET_KEY isn't set")
}

// Keys are built into devices, so this message can never change.
fn identity(model: Model, serial: Serial) -> keys.Message { "device {model} {serial}" }

pub fn device_key(fleet_key: keys.Key, model: Model, serial: Serial) -> DeviceKey {
  :ok(bytes) = Keys.sign(fleet_key, identity(model, serial))
    else fail error.other("the fleet key couldn't sign")
  wire.key_of(bytes) else fail error.other("the fleet key has to use SHA-256")
}
