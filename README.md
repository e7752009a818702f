# Staged firmware rollout
A UDP firmware server that admits devices in widening waves, counts their reports after they install, and halts a release on any model where it's failing. Operators use a line-based console. There's a client for devices too, and PROTOCOL.md says how to write another.

## Try it
Build the two programs with `stet build` and `stet build src/device`. Then, in bash:

    mkdir -p tmp/demo/images && cd tmp/demo
    head -c 300000 /dev/urandom > images/lamp.bin
    secret() { od -An -N16 -tx1 /dev/urandom | tr -d ' '; }
    TOKEN=$(secret)
    FLEET_KEY=$(secret) OPERATORS=ann:$TOKEN \
      ../main --listen 127.0.0.1:7400 --console 7401 --images images --data data &
    sleep 1

    console() {
      exec 3<> /dev/tcp/127.0.0.1/7401
      printf 'AUTH %s\n%s\n' "$TOKEN" "$1" >&3
      timeout 0.5 cat <&3 | sed 1d
    }
    lamp() {
      DEVICE_KEY=$(console "KEY lamp $1" | cut -c4-) \
        ../device --server 127.0.0.1:7400 --model lamp --serial "$@"
    }

    console 'PUBLISH lamp 2.0.0 lamp.bin first=1'
    lamp a update 1.0.0 a            # install 2.0.0, and the image is a/2.0.0.bin
    lamp b update 1.0.0 b            # wave_full
    lamp a report 2.0.0 succeeded    # recorded, and the wave widens
    lamp b update 1.0.0 b            # install 2.0.0
    lamp b report 2.0.0 failed       # recorded, and the model halts
    lamp c update 1.0.0 c            # halted
    console 'HISTORY lamp 2.0.0'
    kill $!

Keep FLEET_KEY safe, and never change it, since every device's key comes from it. OPERATORS is a list of `name:token`, with commas between. The client needs a folder of its own with room for the image twice. It exits with 0 when it's done, 3 if the server said no, 2 for a bad setting, and 1 for a failure.

## How a release rolls out
Each model has its own rollout, with its own waves and counts. The first devices to call take the open wave's places. Each downloads, asks for permission, installs and reports.

- **It widens** when all but `tolerance` percent of its places have reported success. The places, which include those of earlier waves, are then multiplied by `growth`. By default that's 18 of 20, then 90 of 100, then 450 of 500, and so on.
- **It halts** for good when over `tolerance` percent of the devices that have reported or gone silent are failed or silent. While those are fewer than `first`, it's a percentage of `first`, so by default the third failure halts.

| Option | Default | |
|-|-|-|
| `first` | 20 | The places in the first wave |
| `growth` | 5 | From 2 to 1000 |
| `tolerance` | 10 | From 0 to 49 |
| `download` | 1h | A device that hasn't asked to install by then gives up its place, and isn't counted |
| `silence` | 30m | A device that hasn't reported this long after its first permission counts as silent, until it does |

## The console
It listens on 127.0.0.1, and the first line has to be `AUTH token`. A reply is `OK`, `OK n` followed by n lines, or `ERR word explanation`. After `ERR down` or no reply, the command may or may not have been saved, and it's safe to send again.

| Command | |
|-|-|
| `PUBLISH model version file [option=value …]` | Starts a rollout of a file in the images folder, of up to 256 MiB, and ends the model's last one. Send it once for each model |
| `HALT model version` | Halts a rollout by hand |
| `STATUS [model]` | Each rollout's counts, beside the successes that it needs and the failures that it allows |
| `HISTORY model version` | Each decision, with its time, who made it and the counts at that moment |
| `KEY model serial` | The key to build into that device |

## What's proved
The first three hold for every change that the server saves.
- A wave widens only when enough of its places have reported success, and never has more devices than places.
- A halt is never lifted, and no device newly gains permission unless its rollout is open.
- Each count equals the number of devices with that standing. A device has one standing in a release, and once it has had permission, it's never forgotten or sent back to be counted again.
- The function that grants permission, even to a device that had it before, succeeds exactly when the rollout is open and the device has a place and hasn't reported.
- An open rollout halts or widens exactly when a report or a silence takes its counts past the marks above, so a wave can't be left undecided once all its places are heard of.
- A report of success never hides one of failure, no device is offered a downgrade, and a recorded decision never changes.
- The client hands over an image only if its digest check passed and the server's last reply was a permission. The check itself is only tested.

The rest is only tested. That includes that each datagram reaches the right function, signatures, the bytes of each block, setting and finding deadlines, that models don't affect each other, that each decision is recorded and shown, and that what's confirmed survives a crash. The tests run the real programs under simulated crashes and disk faults, and compare the rules with a plain model. test/fleet.py runs the built server with 5,000 devices that lose replies, and the largest image.

## What it leaves out
- Datagrams are signed but not encrypted, and one device's key can't be revoked.
- Nothing is deleted. Each image stays in the data folder, and each device's part in a release takes about 50 bytes of memory, more with long names. In one run, 300,000 devices took a small image in 40 seconds and 20 MB.

## Where things are
- **share/** has the names and the datagrams, and **src/device/** is the client.
- **src/policy.stet** and **src/rollout.stet** decide when to widen and halt. **src/state.stet** has the stored tables, and **src/state_rules.stet** the rules for every change.
- **src/udp.stet** and **src/answers.stet** serve devices, **src/console.stet** serves operators, and **src/timekeeper.stet** notices silence.
