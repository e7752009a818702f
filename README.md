# Staged firmware rollout
A UDP firmware server that admits devices in widening waves, counts their reports after they install, and halts a release on any model where it's failing. Operators use a line-based console. There's a client for devices too, and PROTOCOL.md says how to write another.

## Try it
Build the two programs with `stet build` and `stet build src/device`. Then, in bash:

    mkdir -p tmp/demo/images && cd tmp/demo
    head -c 300000 /dev/urandom > images/lamp.bin
    secret() { od -An -N16 -tx1 /dev/urandom | tr -d ' '; }
    TOKEN=$(secret)
    FLEET_KEY=$(secret) OPERATORS=ann:$TOKEN \
      ../main --listen 127.0.0.1:7400 --console 7401 --images images --data data &
    sleep 1

    console() {
      exec 3<> /dev/tcp/127.0.0.1/7401
      printf 'AUTH %s\n%s\n' "$TOKEN" "$1" >&3
      timeout 0.5 cat <&3 | sed 1d
    }
    lamp() {
      DEVICE_KEY=$(console "KEY lamp $1" | cut -c4-) \
        ../device --server 127.0.0.1:7400 --model lamp --serial "$@"
    }

    console 'PUBLISH lamp 2.0.0 lamp.bin first=1'
    lamp a update 1.0.0 a            # install 2.0.0, and the image is a/2.0.0.bin
    lamp b update 1.0.0 b            # wave_full
    lamp a report 2.0.0 succeeded    # recorded, and the wave widens
    lamp b update 1.0.0 b            # install 2.0.0
    lamp b report 2.0.0 failed       # recorded, and the model halts
    lamp c update 1.0.0 c            # halted
    console 'HISTORY lamp 2.0.0'
    kill $!

Keep FLEET_KEY safe, since every device's key comes from it. A data folder belongs to the key that it's first started with, and saves a fingerprint of it. With any other key the server exits with 2 before it listens. A folder from a build without fingerprints takes the key of its next start, and that build then won't open it, so back it up first. A folder from before soaks and pauses opens as it was, with no soak, and going back needs a backup too. So does going back to a build without SOAK, once that has been used.

OPERATORS is a list of `name:token`, with commas between. The client needs a folder of its own with room for the image twice, and an update fails if another is using that folder. It exits with 0 when it's done, 3 if the server said no, 2 for a bad setting, and 1 for a failure. Install VERSION.bin only straight after an update that exits with 0, and then remove it. The client never does, even once that release is halted.

The client asks again after half a second, or a quarter more than the round trip that it last measured if that's longer, and gives up after about a minute. With no loss and a steady round trip of up to three seconds, an update sends at most 15 more requests than it has blocks to fetch. A pass ends every hour, and the request for a new one doesn't count toward the 15.

The client only removes files with the names that it gives its own downloads, so give no other file one of these:
- `DIGEST.part`, where DIGEST is an image's SHA-256 in 64 lowercase hex digits, has the blocks so far. It goes once the download is finished and checked, or another image is offered.
- `whole.part` is a copy of a finished download, and becomes VERSION.bin with permission. If that's refused, it stays. Later updates check it again, and write none of the image while it's sound. It goes if it isn't the image that's offered.
- `.whole.part.HEX.saving~` is that copy while it's being made. The next copy removes one that a crash left.

## How a release rolls out
Each model has its own rollout, with its own waves and counts. The first devices to call take the open wave's places. Each downloads, asks for permission, installs and reports.

- **It widens** when all but `tolerance` percent of its places have reported success, and it has soaked. The places, which include those of earlier waves, are then multiplied by `growth`. By default that's 18 of 20, then 90 of 100, then 450 of 500, and so on.
- **It halts** for good when over `tolerance` percent of the devices that have reported or gone silent are failed or silent. While those are fewer than `first`, it's a percentage of `first`, so by default the third failure halts.

**The tolerance is of the whole release, so a later wave's own share of failures can be far higher,** most of all with a small growth and a large tolerance. With `first=100 growth=2 tolerance=49` and a perfect first wave, the second widens on 2 successes and 90 failures. With the defaults it needs 70 of its own 80.

| Option | Default | |
|-|-|-|
| `first` | 20 | The places in the first wave |
| `growth` | 5 | From 2 to 1000 |
| `tolerance` | 10 | From 0 to 49 |
| `download` | 1h | A device that hasn't asked to install by then gives up its place, and isn't counted |
| `silence` | 30m | A device that hasn't reported this long after its first permission counts as silent, until it does |
| `soak` | 0s | How long a wave has to keep enough successes before it widens, up to a year. SOAK can change it later |
| `sha256` | | The image's SHA-256, as 64 hex digits in either case. A file with another gets `ERR digest`, and nothing changes or is kept |

**Without `sha256`, a file that's still being written is published as far as it has got.** Devices are then told to install that part, and the finished file needs a newer version. Take the digest from where the image was built.

### Soaking
With a `soak`, each wave begins to soak when it has the successes that it needs, and widens by itself once the whole soak has passed. Everything else goes on meanwhile. If a failure replaces a success and leaves too few, the soak is off, and it begins again in full when there are enough. Like a deadline, it only counts the time in which the server is running and can save. STATUS shows the whole seconds left, as ` soak_left=90s`.

A device may report a failure long after its success, and that's what a soak waits for. **It can't notice a device that dies without doing so,** which still counts as a success.

### Changing the soak
`SOAK lamp 2.0.0 10m` sets that release's soak for its current wave and all later ones. A newer release doesn't inherit it.

- A wave that's soaking keeps the time it has served, so `soak_left` becomes the new length less that time. If it has served more than the new length, or that's `0s`, it widens straight away. A longer soak afterwards doesn't take that back.
- **A paused release takes the new length, but doesn't widen until RESUME.** Meanwhile such a wave shows `soak_left=0s`.
- HISTORY shows `soak_set by=ann soak=600s`, before any line that it causes. Giving the length that it already has changes nothing.

### Pausing
PAUSE holds a release until RESUME, across restarts too, and STATUS shows it as `paused`.

- A check that would have taken a place, and an install that would have been a device's first permission, get `wave_full`. Every other request is answered as if it were open, so downloads can finish.
- The soak and the download windows stand still, and the wave never widens. With no soak, RESUME widens it at once if it has enough successes.
- Reports are counted and silence windows run on, so it can still halt. HALT and a newer PUBLISH end it as usual.

## The console
It listens on 127.0.0.1, and the first line has to be `AUTH token`. A reply is `OK`, `OK n` followed by n lines, or `ERR word explanation`. After `ERR down` or no reply, the command may or may not have been saved, and it's safe to send again.

| Command | |
|-|-|
| `PUBLISH model version file [option=value …]` | Starts a rollout of a file in the images folder, of up to 256 MiB, and ends the model's last one. Send it once for each model |
| `HALT model version` | Halts a model by hand. It has to name the model's newest release, which may be halted already |
| `PAUSE model version` | Pauses the model's newest release, which may be paused already. A halted one gets `ERR halted` |
| `RESUME model version` | Opens it again, if it's paused. A halted one gets `ERR halted` |
| `SOAK model version length` | Sets the soak of the model's newest release, from `0s` to `1y`. Any other length gets `ERR option`, and a halted release `ERR halted` |
| `STATUS [model]` | Each rollout's counts, beside the successes that it needs and the failures that it allows |
| `HISTORY model version` | Each decision, with its time, who made it and the counts at that moment |
| `KEY model serial` | The key to build into that device |

## A damaged image
At each start, the server checks every open or paused release's copy in the data folder. If one is missing, unreadable or changed, it logs the model, the version and the file to restore. It does the same, once for each open or paused release that uses the copy, as soon as a request for a block finds it missing or too short. A failure that may pass, such as too many open files, only gets that request `busy`. **Changed bytes are still only found at the next start.**

While a damaged release is open or paused, its STATUS line ends with ` image=damaged`, and devices get `busy` in place of an offer or a block, and take no place. Installs, reports and deadlines go on. Restore the file and restart, or publish a newer version.

## Replayed datagrams
Once the server has answered a datagram, a copy of it changes nothing, even after a restart. It remembers up to 65,536 datagrams in about 2 MB, apart from requests for blocks, and only forgets one when it ends the pass that it came with. When that memory fills, it looks for a device that's flooding it, and ends just that one's passes. Otherwise every device needs a new pass, which costs it one `retry`. Downloads go on with their old ones.

## What's proved
The proofs count time in *ticks* of the server's own clock, which is meant to tick once a second. A device's *standing* in a release is downloading, installing, succeeded, failed or silent.

**Of every change that the server saves,** including any that's added later:
- A wave widens only when enough of its places have reported success, and never has more devices than places.
- With a soak of N seconds, a wave widens only after it has kept enough successes for more than N ticks. N is the length that was last set, and a new length loses none of the time served. A wave never narrows.
- While a release is paused, no device takes a place, loses one or gains its first permission, and the wave doesn't widen. No tick then counts toward its soak or its download windows.
- A halt is either on record as an operator's, or else the rollout's own counts are over the tolerance. An open or paused rollout is never left over the tolerance, and an open one with enough successes is soaking. So an open wave whose places are all heard of has widened, halted or begun to soak.
- Only a model's newest release can be open or paused, and one that's halted or superseded stays so. No device of a halted model takes a place or newly gains permission, in any release.
- Each count equals the number of devices with that standing. A device has one standing in a release, and once it has had permission, it's never forgotten or sent back to be counted again.
- A device has a deadline just while it's downloading or installing. It gets the whole window, asking again doesn't move it, and it isn't given up on before the deadline has passed.
- Each publication, start of a soak, change of its length, widening, pause, resumption, halt and supersession is recorded once, with its time, its wave and the counts at that moment. Nothing else is recorded, and a record never changes.
- The fleet key's fingerprint never changes once it's saved.

**Of each request from a device:**
- It's only acted on if it's signed with the key of the device that it names and has its address's pass. Without that signature it gets no reply.
- A request for a block changes nothing. Any other is looked up in the server's memory of datagrams before it gets a reply, and is only acted on if it's new there. That memory takes a datagram for new at most once, and stays within its limit. It never turns away one that it doesn't hold and that has the newest pass.
- An offer, a block, `permitted` and `recorded` are each decided for the very device, version and outcome in the request. All but a block are only sent once the store says that the change is saved.
- Permission is granted exactly when the device has a place and hasn't reported, and the rollout is open, or is paused and the device had permission already. So a halted model is refused even for a device that had permission before.
- An offer is only of the model's newest release, if that's open or paused and newer than what's running. It's then made exactly when the device has a place and hasn't reported, or can take a free place and there's no pause. It names that release's image. A block is the right part of the server's copy of that image.
- The exception is a release that's marked as damaged. No offer or block of it is decided after that, even for a check that was already waiting for the disk, and a later request takes no place in it. A mark stays for as long as the server runs.
- A report is accepted exactly when the device had permission, and a success never hides a failure.
- A request changes no other device's standing, and no other release or model. Nor does a device's silence.

**Of the rest:**
- The server doesn't listen or keep time unless the saved fingerprint is its own key's. That a mistyped key has another fingerprint is only tested.
- A report, HALT, PAUSE, RESUME, SOAK, a tick, a missed deadline and a soak's end each ask for the room that the store keeps in reserve. That they then go on when memory is nearly full is only tested.
- A check, a command, a tick or a missed deadline never counts as a device's report, or gives it permission.
- A tick that doesn't fail deals with every overdue device, which counts as silent, or loses its place if it never asked to install. It also widens every open release whose soak is over.
- The console runs commands only for an operator whose token was accepted, and tells anyone else just `ERR denied`. PUBLISH, HALT, PAUSE, RESUME and SOAK succeed only once they're saved, and change only the model that they name. When HALT succeeds, that model is halted. After PAUSE the release is paused, and after RESUME it's open.
- A release has every digest that its PUBLISH gave. If the bytes that were read have another, PUBLISH is refused before any of them is written. One whose digests all match never gets `ERR digest`.
- After SOAK the release has that length. It changes no other option, image, count, device or release, and nothing at all if the length is the same. A new length widens the wave exactly when it's open and soaking, and has served more than that length or the length is 0.
- Of the console's commands only KEY can use a key, and only for the device that it names. The code that decides a device's answer can't use one at all.
- The client hands over an image only if its SHA-256 is the offer's and the server's last reply was permission for that version. It only trusts a reply that's signed for the request that it has just made, with a new random nonce.
- An update only asks to install once it has checked that `whole.part` has the offer's SHA-256. It checks the copy that it kept before it downloads anything, and doesn't write or remove a copy that has passed.
- An update only removes a file whose name it has recognized as a download's, apart from what the library does with its hidden copy. That it recognizes just `whole.part` and `DIGEST.part`, and that older downloads do go, is only tested.

### Where the proofs stop
- They take the libraries' word for the store, the disk, the token check and random numbers. Those about a file's bytes assume that no other program changes it meanwhile.
- They're about calls that return, and don't rule out a panic. Each "exactly when" is proved of the rule in src/state.stet. That a good request gets as far as its rule, and is answered, is only tested.
- Those about every change start from an empty data folder, and say nothing of one that was edited by hand. That an older build's folder opens as it was is only tested. The rules that src/state_rules.stet names are also checked at run time, on the rows that a change touches.

### What's only tested
- That what's confirmed survives a crash. The tests run the real programs under simulated crashes and disk faults.
- That the clock ticks once a second, and stands still while the server is down. So it's only tested that a soak or a deadline lasts its full length in real time.
- That each device has a key of its own, and each address a pass of its own.
- How datagrams and console lines are encoded and read, which reason a refusal gives, and that the console only says `OK` to a command that succeeded.
- What STATUS and HISTORY show, including which operator made a decision.
- That a copy is looked up as the same datagram, and that a restart ends every pass.
- That a start, or a request for a block, marks and logs just the open or paused releases whose copy it finds damaged.
- That a published image is the operator's file, that a download resumes, and that two runs of the client keep out of each other's way.
- How long the client waits, and how many requests it sends.
- That no key or token reaches the log or the disk, and no token a reply.

The tests also compare the rules with a plain model. test/fleet.py runs the built server with 5,000 devices that lose replies, and the largest image. test/overload.py floods it with datagrams, and fills its memory.

## What it leaves out
- Datagrams are signed but not encrypted, and one device's key can't be revoked.
- A datagram that's held back, and first arrives late, is acted on while its pass lasts, and the device may not know. Someone who can drop a device's datagrams, or always get a copy in first from another address, can still keep it from being heard.
- A flood under dozens of devices' keys can end every pass again and again. A device is then only heard if its round trip takes less time than 65,536 requests do.
- PUBLISH holds the whole image in memory. If that doesn't fit, it ends the connection with no reply.
- A backup needs the data folder's images/ as well as the store, or the server has no blocks to send.
- The client asks for one block at a time, so it fetches a kilobyte for each round trip. At 1.1 seconds, the default `download` window is enough for about 3 MB.
- Nothing is deleted. Each image stays in the data folder, and each device's part in a release takes about 50 bytes of memory, more with long names. In one run, 300,000 devices took a small image in 40 seconds and 20 MB.

## Where things are
- **share/** has the names, the datagrams and the check of an image's file, and **src/device/** is the client.
- **src/policy.stet** and **src/rollout.stet** decide when to soak, widen and halt. **src/state.stet** has the stored tables, and **src/state_rules.stet** the rules for every change.
- **src/udp.stet** and **src/answers.stet** serve devices, **src/replays.stet** knows copies of datagrams, **src/images.stet** keeps the images, **src/damage.stet** remembers which are damaged, **src/console.stet** serves operators, and **src/timekeeper.stet** notices silence and ends soaks.
