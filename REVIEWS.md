# Reviews

## 2027-01-07, of commit 66c5f1a
**No bug found.**

### What I tried
All of it was on the built server and client.
- **Soaks:** longer, shorter and `0s`, during a pause and across a kill, timed against the real clock. 27 spellings of a length. 30 consoles sending SOAK, PAUSE and RESUME at once.
- **Strangers and repeats:** 20,000 mangled datagrams, console lines without a token, and a report replayed after a restart.
- **Odd input:** punctuation in names, the edges of the options, odd fleet keys and operators' names, odd paths for each folder, and images that are links, pipes, empty or outside their folder.
- **Size:** 10,000 releases, 200,000 devices going overdue, four 256 MiB images published at once, and one byte too many. Full memory, and a restart with it full.
- **Storage:** writes that fail for a while, a second server on one folder, and the store's files cut short, removed or replaced while in use.
- **The client:** a server killed mid-download, two runs in one folder, and partial downloads that are short, long or wrong.

### Gaps for the owner to decide
I saw each of these, and each could hurt. README.md or NOTES.md already names or implies the first nine.

1. **A restart that devices can't reach halts good releases for good.** With `silence=3s`, three devices got permission, and I restarted with a mistyped `--listen` port. The release halted, and stayed so at `succeeded=3 failed=0 silent=0` once the port was right. A network outage does the same, to every model with enough devices installing.
2. **A late wave can fail many times in a row before it halts.** With the defaults and 2,500 successes, it took 278 failures in a row. With `first=10000`, it was still open after 1,000 failures and no success.
3. **A device that never heard its permission counts as silent,** though it installed nothing. One held-back `install` halted a `first=1` release. A lost `permitted` followed by a restart that finds the image damaged does so too: the client begins with a check, which gets `busy`, while its silence window runs on.
4. **An image that's damaged while the server runs stalls the rollout, with no sign on the server.** Devices took every place, and each failed its digest. STATUS showed just `downloading=2`, and nothing was logged.
5. **The client is very slow once a round trip takes over half a second.** A 10 KB image took 5 s at 0.4 s, 20 s at 0.6 s, and 62 s and 73 requests at 1.1 s. At that last rate, an image of about 700 KB outlasts the default `download` window.
6. **A device can be kept from being heard, and so count as silent.** Its report got no reply and wasn't counted when a copy came first from another address. And a flood under 100 devices' keys ended its pass in about 2 s, each time.
7. **A halted release's VERSION.bin stays on the device.** An installer that looks for the file, and not at the exit code, would install it.
8. **The client deletes every other `*.part` file in its folder,** without a word, even one that it didn't write.
9. **A folder from before fingerprints takes any key.** test/old_data opened with one that I made up.
10. **A store that's cut short after a crash opens, and can lose a halt.** After HALT and `kill -9`, I cut the last 100 bytes of data off state.1, as an unfinished copy might. The server logged a torn write and started, with the release open. After a clean stop it refuses such a folder.
11. **Swapping the data folder for a copy while the server runs can lose a halt.** In two of three tries, a HALT sent straight after the swap got OK, and the release was open after a restart. Three seconds after the swap it gets `ERR down`, and the log says why.

NOTES.md's open question stands: after `SOAK … 0s`, a paused release shows `soak_left=0s` and doesn't widen.

## 2027-01-07, of commit 5d9c491
**No bug found.** This review looked where the one above didn't.

### What I tried
All of it was on the built server and client.
- **The rules together:** 180,000 random commands and requests, without deadlines, against a model of my own. Every reply matched, and so did each release's final STATUS and list of decisions.
- **Restarts while busy:** 168 kills and stops as 200,000 devices reported. The counts were exactly what had been confirmed. Devices are also still heard while a stop waits for a console.
- **Upgrades:** folders that three earlier builds wrote, stopped or killed with deadlines running, and going back to those builds.
- **The network:** IPv6, `0.0.0.0` reached at a second address, a second server on the port, datagrams of 0 to 65,507 bytes, and a link that drops, copies, delays and corrupts them and changes the device's port.
- **Time:** updates across the end of an hour, when passes end. A 15-minute soak took 903 s. A server that was frozen for longer than a silence window counted nobody as silent.
- **Slow and failing calls:** syncs that take up to 20 s or fail, writes that find no space, 64 file descriptors, and idle strangers in every console slot.
- **Publishing:** 60 consoles at once, images at the edge of memory while deadlines pass, and an images folder that's replaced, or nested with the data folder.
- **The console:** lines that are cut short, too long or not UTF-8, and a history of 30,000 decisions.
- **The client:** odd folders, links in its folder, signals, a kill during its copy, and PAUSE, PUBLISH and HALT during a download.

### More gaps for the owner to decide
I saw each of these. None counts as a bug, since it follows from a documented rule or from an operator's slip.

12. **A stranger with no key can halt a good release by flooding the port.** With `silence=5s`, 20 devices had permission, and three local senders sent wrongly signed checks for 20 s. The release halted, and stayed so at `succeeded=20 failed=0 silent=0`. The log didn't mention the flood. With the defaults, it would have to last for the 30 minutes. README.md only warns of floods under devices' keys.
13. **A restart with a mistyped `--data` loses reports, which can halt a good release.** The server logs a warning and starts empty. Three devices' successes got `not_permitted`, and the client exited with 3. Back on the right folder, the release halted at `silent=3`. With `DATA_THERE=1` the server refuses such a start, but README.md doesn't mention that.
14. **A file that's still being written is published as far as it has got.** With 5,000 of 10,000 bytes written, PUBLISH said OK, and the client handed over those 5,000. No reply shows an image's size or digest for the operator to check, and publishing the finished file under that version gets `ERR stale`.
15. **A mistyped version can't be taken back.** After `PUBLISH lamp 20.0.0` and its HALT, before any device had called, `PUBLISH lamp 2.0.1` gets `ERR stale`. All of the model's later releases have to be over 20.0.0.
16. **The server goes on offering an image after logging that it's cut short.** I cut its copy while it ran. A request for a block got `busy` and that log line, but the next device got an offer and a place, and STATUS had no `image=damaged`. README.md says that later damage is only found at the next start, but NOTES.md's rule 9 can be read as forbidding this.
17. **A device that rolls back without reporting installs the same release again and again.** Once it was silent, each of three more updates exited with 0. It counts once, so by default two such devices never halt the release.
18. **Once memory is full, a fix can't be published.** With 24 MB and 98,626 devices, every report was still counted, but PUBLISH got `ERR down it may or may not have been saved`. Only the log says why, and no command frees memory.
19. **During a pause, the client writes the whole image again at every try,** which wears a device's flash. With a finished 20 MiB download, each update wrote 20 MiB and then printed `wave_full`.
