# Staged firmware rollout
Sending new firmware to every device at once risks breaking them all. This server gives a release to a few devices first, counts their reports after they install it, and lets more in only once enough have succeeded. If too many fail or go silent, it halts the release on that hardware model.

There are two programs. The server talks to devices over UDP, and to operators through a line-based console. The client runs on a device, and PROTOCOL.md says how to write another.

## Try it
This rolls a release out to three lamps, and the second one's failure halts it. Run it in bash, from the top of the project.

    stet build && stet build src/device
    cd "$(mktemp -d tmp/demo.XXXX)"
    mkdir images
    head -c 300000 /dev/urandom > images/lamp.bin

    secret() { od -An -N16 -tx1 /dev/urandom | tr -d ' '; }
    TOKEN=$(secret)
    FLEET_KEY=$(secret) OPERATORS=ann:$TOKEN \
      ../main --listen 127.0.0.1:7400 --console 7401 --images images --data data &> server.log &
    sleep 1

    # Signs in to the console, and prints the reply to one command.
    console() {
      exec 3<> /dev/tcp/127.0.0.1/7401
      printf 'AUTH %s\n%s\n' "$TOKEN" "$1" >&3
      timeout 0.5 cat <&3 | sed 1d
    }

    # Runs the client as the lamp with that serial.
    lamp() {
      DEVICE_KEY=$(console "KEY lamp $1" | cut -c4-) \
        ../device --server 127.0.0.1:7400 --model lamp --serial "$@"
    }

    console 'PUBLISH lamp 2.0.0 lamp.bin first=1'    # OK
    lamp a update 1.0.0 a                            # install 2.0.0
    lamp b update 1.0.0 b                            # wave_full
    lamp a report 2.0.0 succeeded                    # recorded
    lamp b update 1.0.0 b                            # install 2.0.0
    lamp b report 2.0.0 failed                       # recorded
    lamp c update 1.0.0 c                            # halted
    console 'HISTORY lamp 2.0.0'
    kill $!

The first wave has one place, so lamp a gets the image, as a/2.0.0.bin, and lamp b has to wait. Then a's success widens the wave, and b's failure halts the release before it reaches c. HISTORY lists the publication, the widening and the halt, with the counts behind each.

## How a release rolls out
Each model has its own rollout, with its own waves and counts. A wave has a number of places, which go to the first devices to call. Each of those downloads, asks for permission, installs and reports.

- **It widens** when all but `tolerance` percent of its places have reported success, and it has soaked. The places, which include those of earlier waves, are then multiplied by `growth`. By default that's 18 of 20, then 90 of 100, then 450 of 500, and so on.
- **It halts** for good when over `tolerance` percent of the devices that have reported or gone silent are failed or silent. While those are fewer than `first`, it's a percentage of `first`, so by default the third failure halts.

**The tolerance is of the whole release, so a later wave's own share of failures can be far higher,** most of all with a small growth and a large tolerance. With `first=100 growth=2 tolerance=49` and a perfect first wave, the second widens on 2 successes and 90 failures. With the defaults it needs 70 of its own 80.

| Option | Default | |
|-|-|-|
| `first` | 20 | The places in the first wave |
| `growth` | 5 | From 2 to 1000 |
| `tolerance` | 10 | From 0 to 49 |
| `download` | 1h | A device that hasn't asked to install by then gives up its place, and isn't counted |
| `silence` | 30m | A device that hasn't reported this long after its first permission counts as silent, until it does |
| `soak` | 0s | How long a wave has to keep enough successes before it widens, up to a year. SOAK can change it later |
| `sha256` | | The image's SHA-256, as 64 hex digits in either case. A file with another gets `ERR digest`, and nothing changes or is kept |

**Without `sha256`, a file that's still being written is published as far as it has got.** Devices are then told to install that part, and the finished file needs a newer version. Take the digest from where the image was built.

### Soaking
With a `soak`, each wave begins to soak when it has the successes that it needs, and widens by itself once the whole soak has passed. Everything else goes on meanwhile. If a failure replaces a success and leaves too few, the soak is off, and it begins again in full when there are enough. Like a deadline, it only counts the time in which the server is running and can save. STATUS shows the whole seconds left, as ` soak_left=90s`.

A device may report a failure long after its success, and that's what a soak waits for. **It can't notice a device that dies without doing so,** which still counts as a success.

### Changing the soak
`SOAK lamp 2.0.0 10m` sets that release's soak for its current wave and all later ones. A newer release doesn't inherit it.

- A wave that's soaking keeps the time it has served, so `soak_left` becomes the new length less that time. If it has served more than the new length, or that's `0s`, it widens straight away. A longer soak afterwards doesn't take that back.
- **A paused release takes the new length, but doesn't widen until RESUME.** Meanwhile such a wave shows `soak_left=0s`.
- HISTORY shows `soak_set by=ann soak=600s`, before any line that it causes. Giving the length that it already has changes nothing.

### Pausing
PAUSE holds a release until RESUME, across restarts too, and STATUS shows it as `paused`.

- A check that would have taken a place, and an install that would have been a device's first permission, get `wave_full`. Every other request is answered as if it were open, so downloads can finish.
- The soak and the download windows stand still, and the wave never widens. With no soak, RESUME widens it at once if it has enough successes.
- Reports are counted and silence windows run on, so it can still halt. HALT and a newer PUBLISH end it as usual.

## Running the server
Start it as the example does. `--listen` is the UDP address for devices, and `--console` is the port for operators. `--images` is the folder that they publish from, and `--data` is where the server keeps its store and its own copy of each image.

- `OPERATORS` is a list of `name:token`, with commas between.
- `FLEET_KEY` is the secret that every device's key comes from, so keep it safe. A data folder belongs to the key that it's first started with, and saves a fingerprint of it. With any other key the server exits with 2 before it listens.
- **Set `DATA_THERE=1` after the first start.** Otherwise a mistyped `--data` starts an empty server, which loses reports. With it, the server exits with 2.

Only one server can use a data folder, and a second exits with 3. A backup needs the folder's images/ as well as the store, or the server has no blocks to send.

### Upgrading
An older build's data folder opens as it was, but back it up first in case you want to go back. A folder from before fingerprints takes the key of its next start, and one from before soaks and pauses has no soak. The builds that wrote those can't open them again afterwards. Nor can a build without SOAK, once that has been used.

## The console
It listens on 127.0.0.1, and the first line has to be `AUTH token`. A reply is `OK`, `OK n` followed by n lines, or `ERR word explanation`. After `ERR down` or no reply, the command may or may not have been saved, and it's safe to send again.

| Command | |
|-|-|
| `PUBLISH model version file [option=value …]` | Starts a rollout of a file in the images folder, of up to 256 MiB, and ends the model's last one. Send it once for each model |
| `HALT model version` | Halts a model by hand. It has to name the model's newest release, which may be halted already |
| `PAUSE model version` | Pauses the model's newest release, which may be paused already. A halted one gets `ERR halted` |
| `RESUME model version` | Opens it again, if it's paused. A halted one gets `ERR halted` |
| `SOAK model version length` | Sets the soak of the model's newest release, from `0s` to `1y`. Any other length gets `ERR option`, and a halted release `ERR halted` |
| `STATUS [model]` | Each rollout's counts, beside the successes that it needs and the failures that it allows |
| `HISTORY model version` | Each decision, with its time, who made it and the counts at that moment |
| `KEY model serial` | The key to build into that device |

## The client
It takes `--server`, `--model` and `--serial`, and reads the device's key from `DEVICE_KEY`, as 64 hex digits.

- `update RUNNING FOLDER` fetches a release that's newer than the running version, and asks for permission to install it. The image is then VERSION.bin in that folder.
- `report VERSION succeeded` or `report VERSION failed` tells the server how that went.

It exits with 0 when it's done, 3 if the server said no, 2 for a bad setting, and 1 for a failure. **Install VERSION.bin only straight after an update that exits with 0, and then remove it.** The client never does, even once that release is halted.

The client asks again after half a second, or a quarter more than the round trip that it last measured if that's longer, and gives up after about a minute. With no loss and a steady round trip of up to three seconds, an update sends at most 15 more requests than it has blocks to fetch. A pass ends every hour, and the request for a new one doesn't count toward the 15.

It needs a folder of its own with room for the image twice, and an update fails if another is using that folder. It only removes files with the names that it gives its own downloads, so give no other file one of these:
- `DIGEST.part`, where DIGEST is an image's SHA-256 in 64 lowercase hex digits, has the blocks so far. It goes once the download is finished and checked, or another image is offered.
- `whole.part` is a copy of a finished download, and becomes VERSION.bin with permission. If that's refused, it stays. Later updates check it again, and write none of the image while it's sound. It goes if it isn't the image that's offered.
- `.whole.part.HEX.saving~` is that copy while it's being made. The next copy removes one that a crash left.

## A damaged image
At each start, the server checks every open or paused release's copy in the data folder. If one is missing, unreadable or changed, it logs the model, the version and the file to restore. It does the same, once for each open or paused release that uses the copy, as soon as a request for a block finds it missing or too short. A failure that may pass, such as too many open files, only gets that request `busy`. **Changed bytes are still only found at the next start.**

While a damaged release is open or paused, its STATUS line ends with ` image=damaged`, and devices get `busy` in place of an offer or a block, and take no place. Installs, reports and deadlines go on. Restore the file and restart, or publish a newer version.

## Replayed datagrams
Once the server has answered a datagram, a copy of it changes nothing, even after a restart. It remembers up to 65,536 datagrams in about 2 MB, apart from requests for blocks, and only forgets one when it ends the pass that it came with. When that memory fills, it looks for a device that's flooding it, and ends just that one's passes. Otherwise every device needs a new pass, which costs it one `retry`. Downloads go on with their old ones.

## What's proved
The compiler proves these for every input, within the bounds that "Where the proofs stop" gives. They count time in *ticks* of the server's own clock, which is meant to tick once a second.

1. **A wave widens only after enough devices have reported success,** and it has kept those successes for its whole soak. It never has more devices than places.
2. **An open or paused release that goes over its tolerance is halted,** in the same change as the report or the silence that put it there. Otherwise only an operator halts one.
3. **A halted model gets no further permission to install,** even for a device that had it before, until a newer release is published. A halt is never lifted.
4. **Each device counts once in a release,** however often it asks or reports, and its success never hides its failure.
5. **A paused release doesn't widen,** and gives no new place or first permission.
6. **A request is only acted on if it's signed with its device's key,** and only an operator whose token was accepted can run a command.
7. **The client hands over only the image that was offered,** by its SHA-256, and only if the server's last reply was permission to install it.

### The finer points
These are proved too, and `stet prove --list-claims` has the exact words.

- **Places.** A device is only offered its model's newest release, and only if that's newer than what it runs. Permission needs a place, and a report only counts after permission. The rules for those three never refuse a device that meets them. A request changes no other device, release or model.
- **Deadlines.** A device gets its whole window, and asking again doesn't move it. A tick that doesn't fail deals with every device that's overdue and every soak that's over. No tick counts toward a paused release's soak or download windows.
- **Saving.** An offer, a permission or a report's receipt is only sent once the store says that it's saved, and a command that makes a change only succeeds then. Each decision is recorded once, with its time, its wave and its counts, and the record never changes.
- **Commands.** HALT, PAUSE and RESUME leave the release halted, paused and open. SOAK sets its length, changes no other option, and loses none of the time served. No command changes another model.
- **Images.** A release has every digest that its PUBLISH gave, and bytes with another are refused before they're written. A block is the right part of the server's copy. Once a release is marked as damaged, no later request gets an offer, a block or a place in it.
- **Replays.** Any request that could change something is only acted on if it has its address's pass, and is new to the server's memory of datagrams. That memory stays within its limit, and never takes a datagram for new twice.
- **Keys.** The server doesn't listen or keep time unless the data folder has its own key's fingerprint. KEY is the only command that can use a key, and the code that decides a device's answer can't.
- **The client.** It only trusts a reply that's signed for the request that it has just made. It only asks to install once `whole.part` has passed its check, and doesn't write a copy again that has passed. It only removes files that it has recognized as downloads, apart from the library's hidden copy.

### Where the proofs stop
- They take the libraries' word for the store, the disk, the token check and random numbers. Those about a file's bytes assume that no other program changes it meanwhile.
- They're about calls that return, and don't rule out a panic.
- Those about the stored data start from an empty folder, and say nothing of one that was edited by hand. The rules that src/state_rules.stet names are also checked at run time, on the rows that a change touches.

### What's only tested
Tests check each of these, and no proof does.

- What the server has confirmed survives a crash, and an older build's folder opens as it was.
- The clock ticks once a second, and stands still while the server is down. So it's only tested that a soak or a deadline lasts its full length in real time.
- A good request gets as far as its rule, and is answered. Reports, deadlines, soaks, HALT, PAUSE, RESUME and SOAK go on when memory is nearly full.
- Datagrams and console lines are encoded and read rightly, a refusal gives the right reason, and the console only says `OK` to a command that succeeded.
- STATUS and HISTORY show what's saved, including which operator made a decision.
- Each device has its own key, each address its own pass, and a mistyped fleet key another fingerprint. No key or token reaches the log or the disk, and no token a reply.
- A copy of a datagram is looked up as the same one, and a restart ends every pass.
- A published image is the operator's file. Damage to its copy is found, and marks and logs just the open or paused releases that use it.
- The client resumes a download, waits and asks as described above, recognizes just its own names, removes its older downloads, and keeps out of a second run's way.

The tests run the real programs under simulated crashes and disk faults, and compare the rules with a plain model. test/fleet.py runs the built server with 5,000 devices that lose replies, and the largest image. test/overload.py floods it with datagrams, and fills its memory.

## Limits

### Rollouts
- **A good release can be halted for good** by a network outage, a wrong port or a stranger's flood that outlasts the silence window.
- **A late wave can fail many times in a row before it halts.** With the defaults, it takes 278 failures after 2,500 successes.
- **A published version can't be taken back.** After a mistyped 20.0.0, the model's later releases all have to be newer than that.
- **A device that rolls back has to report that it failed,** or it installs the release again.
- The client asks for one block at a time, so it fetches a kilobyte for each round trip. At 1.1 seconds, the default `download` window is enough for about 3 MB.

### Storage and memory
- **A halt can be lost** if the store is cut short, or its folder is swapped while the server runs.
- **Full memory refuses PUBLISH,** with `ERR down`. PUBLISH also holds the whole image in memory, and if that doesn't fit, it ends the connection with no reply.
- Nothing is deleted. Each image stays in the data folder, and each device's part in a release takes about 50 bytes of memory, more with long names. In one run, 300,000 devices took a small image in 40 seconds and 20 MB.

### The network
- Datagrams are signed but not encrypted, and one device's key can't be revoked.
- A datagram that's held back, and first arrives late, is acted on while its pass lasts, and the device may not know. Someone who can drop a device's datagrams, or always get a copy in first from another address, can still keep it from being heard.
- A flood under dozens of devices' keys can end every pass again and again. A device is then only heard if its round trip takes less time than 65,536 requests do.

## Where things are
| Path | What it has |
|-|-|
| src/main.stet | The server's settings and its start |
| src/policy.stet, src/rollout.stet | The options, and when to soak, widen and halt |
| src/state.stet, src/decision.stet | The stored tables, and the record of a decision |
| src/state_operators.stet, src/state_devices.stet, src/state_deadlines.stet | The changes that operators, devices and time make to the tables |
| src/state_rules.stet | The rules that every change has to follow |
| src/udp.stet, src/replays.stet, src/answers.stet | How a device's datagram is checked and answered |
| src/console.stet, src/commands.stet, src/listings.stet, src/rejection.stet | How an operator's line is read and answered |
| src/images.stet, src/damage.stet | The server's copies of images, and the marks on releases whose copy is damaged |
| src/fleet.stet, src/timekeeper.stet | The fleet key, and the clock |
| src/device/ | The client, with its conversation in main.stet, its retries in link.stet and tries.stet, and its files in downloads.stet and whole.stet |
| share/ | The names, the datagrams and the check of an image's file, which both programs use |
| src/*.tests | The tests, by subject. scene.tests has their helpers, and model.tests the plain model |
| test/ | The scripts that run the built programs, and in old_folders/ the stores that src/upgrade.tests opens |
| saved/, proofs/ | The layout of the saved data and the long proofs, which `stet` writes |
