// Data folders that earlier builds wrote. The zeros that padded their stores are left out.
import server/scenarios { kill, start, write_file }
import ./scene {
  command, copy_path, counts, expect_key_refused, firmware, fleet_key, lamp, pause, resume,
  set_soak, soak_left, start_with_key, v2, with_server,
}

with scenarios

// Each is from the last build without that feature.
const before_fingerprints = embed "../test/old_folders/before_fingerprints/"
const before_soaks = embed "../test/old_folders/before_soaks/"  // It had no pauses either.

// It was written five seconds into a soak of an hour.
const before_soak_command = embed "../test/old_folders/before_soak_command/"

// Plays a scene on an old store and its release's image, with the server not yet started.
fn with_old_folder(store: [(Str, [u8])], play: fn()) {
  with_server(autostart: false, () => {
    for (name, bytes) in store { write_file("data/{name}", bytes) }
    write_file(copy_path(firmware()), firmware())
    play()
  })
}

test "a folder from before fingerprints takes the key of its next start" {
  with_old_folder(before_fingerprints, () => {
    for _ in 0..2 {
      start_with_key(fleet_key)
      expect command("STATUS").lines()[1..] == [
        "lamp 2.0.0 open wave=2 places=5 downloading=1 installing=1 succeeded=1 failed=0 silent=0"
          + " successes_needed=5 failures_allowed=0",
      ]
      expect command("HISTORY lamp 2.0.0").lines()[1..] == [
        "2027-01-06T10:21:31.519Z published by=ann wave=1 places=1 downloading=0 installing=0"
          + " succeeded=0 failed=0 silent=0 successes_needed=1 failures_allowed=0",
        "2027-01-06T10:21:31.534Z widened by=counts wave=1 places=1 downloading=0 installing=0"
          + " succeeded=1 failed=0 silent=0 successes_needed=1 failures_allowed=0",
      ]
      kill()
      expect_key_refused("a wholly different fleet key")
    }
  })
}

test "a folder from before soaks opens as it was, and can be paused" {
  with_old_folder(before_soaks, () => {
    start([])
    expect command("STATUS").lines()[1..] == [
      "lamp 2.0.0 open wave=1 places=2 downloading=1 installing=0 succeeded=1 failed=0 silent=0"
        + " successes_needed=2 failures_allowed=0",
    ]
    expect command("HISTORY lamp 2.0.0").lines()[1..] == [
      "2027-01-06T12:54:42.552Z published by=ann wave=1 places=2 downloading=0 installing=0"
        + " succeeded=0 failed=0 silent=0 successes_needed=2 failures_allowed=0",
    ]

    pause()
    expect lamp(2).ask(:install(v2)) == :refused(:wave_full)
    resume()
    lamp(2).install()
    lamp(2).report(:succeeded)
    expect counts("lamp") == "open wave=2 places=10 succeeded=2"
  })
}

test "a folder from before SOAK goes on soaking, and its time served counts toward a new length" {
  with_old_folder(before_soak_command, () => {
    start([])
    expect command("HISTORY lamp 2.0.0").lines()[1..] == [
      "2027-01-06T15:59:39.671Z published by=ann wave=1 places=1 downloading=0 installing=0"
        + " succeeded=0 failed=0 silent=0 successes_needed=1 failures_allowed=0",
      "2027-01-06T15:59:39.673Z soaking by=counts wave=1 places=1 downloading=0 installing=0"
        + " succeeded=1 failed=0 silent=0 successes_needed=1 failures_allowed=0",
    ]
    expect counts("lamp").starts_with("open wave=1 ") and soak_left() is 3_594 | 3_595
    set_soak("2s")
    expect counts("lamp") == "open wave=2 places=5 succeeded=1"
  })
}
