// Devices that fetch an image's blocks.
import server/scenarios { power_loss, start, write_file }
import /share/wire { Reply }
import ./scene { command, copy_path, firmware, lamp, start_rollout, v1, v2, with_server }

with scenarios

fn block(index: u32) -> Reply? { lamp(1).ask(:block(v2, index)) }

test "blocks come in any order, and a download resumes after the server's power fails" {
  with_server(() => {
    start_rollout("", admitted: 1)
    expect block(1) == :block(firmware()[1_024..2_048])
    power_loss()
    start([])
    expect block(2) == :block(firmware()[2_048..])
    expect block(0) == :block(firmware()[..1_024])
    for index in [u32(3), u32.max_value()] { expect block(index) == :refused(:no_such_block) }
  })
}

test "an image of whole blocks has no empty one at its end" {
  with_server(() => {
    write_file("images/fw.bin", firmware()[..1_024])
    start_rollout("", admitted: 1)
    expect block(0) == :block(firmware()[..1_024])
    expect block(1) == :refused(:no_such_block)
  })
}

test "only a device in the wave gets blocks, and only while the release is open" {
  with_server(() => {
    start_rollout("first=1", admitted: 1)
    expect lamp(2).ask(:block(v2, 0)) == :refused(:not_admitted)
    expect lamp(1).ask(:block(v1, 0)) == :refused(:not_admitted)
    if each(true, false) {
      expect command("HALT lamp 2.0.0") == "OK"
      expect block(0) == :refused(:halted)
    } else {
      expect command("PUBLISH lamp 2.0.1 fw.bin") == "OK"
      expect block(0) == :refused(:superseded)
    }
  })
}

test "overwriting the operator's file doesn't change a release" {
  with_server(() => {
    start_rollout("", admitted: 1)
    write_file("images/fw.bin", "another build")
    expect command("PUBLISH plug 2.0.0 fw.bin") == "OK"
    expect block(0) == :block(firmware()[..1_024])
  })
}

test "a copy that has been cut short isn't passed off as the image" {
  with_server(() => {
    start_rollout("", admitted: 1)
    write_file(copy_path(firmware()), firmware()[..100])
    expect block(0) == :refused(:busy)
  })
}
