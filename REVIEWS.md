# Reviews

## 2027-01-07, of commit 66c5f1a
**No bug found.**

### What I tried
All of it was on the built server and client.
- **Soaks:** longer, shorter and `0s`, during a pause and across a kill, timed against the real clock. 27 spellings of a length. 30 consoles sending SOAK, PAUSE and RESUME at once.
- **Strangers and repeats:** 20,000 mangled datagrams, console lines without a token, and a report replayed after a restart.
- **Odd input:** punctuation in names, the edges of the options, odd fleet keys and operators' names, odd paths for each folder, and images that are links, pipes, empty or outside their folder.
- **Size:** 10,000 releases, 200,000 devices going overdue, four 256 MiB images published at once, and one byte too many. Full memory, and a restart with it full.
- **Storage:** writes that fail for a while, a second server on one folder, and the store's files cut short, removed or replaced while in use.
- **The client:** a server killed mid-download, two runs in one folder, and partial downloads that are short, long or wrong.

### Gaps for the owner to decide
I saw each of these, and each could hurt. README.md or NOTES.md already names or implies the first nine.

1. **A restart that devices can't reach halts good releases for good.** With `silence=3s`, three devices got permission, and I restarted with a mistyped `--listen` port. The release halted, and stayed so at `succeeded=3 failed=0 silent=0` once the port was right. A network outage does the same, to every model with enough devices installing.
2. **A late wave can fail many times in a row before it halts.** With the defaults and 2,500 successes, it took 278 failures in a row. With `first=10000`, it was still open after 1,000 failures and no success.
3. **A device that never heard its permission counts as silent,** though it installed nothing. One held-back `install` halted a `first=1` release. A lost `permitted` followed by a restart that finds the image damaged does so too: the client begins with a check, which gets `busy`, while its silence window runs on.
4. **An image that's damaged while the server runs stalls the rollout, with no sign on the server.** Devices took every place, and each failed its digest. STATUS showed just `downloading=2`, and nothing was logged.
5. **The client is very slow once a round trip takes over half a second.** A 10 KB image took 5 s at 0.4 s, 20 s at 0.6 s, and 62 s and 73 requests at 1.1 s. At that last rate, an image of about 700 KB outlasts the default `download` window.
6. **A device can be kept from being heard, and so count as silent.** Its report got no reply and wasn't counted when a copy came first from another address. And a flood under 100 devices' keys ended its pass in about 2 s, each time.
7. **A halted release's VERSION.bin stays on the device.** An installer that looks for the file, and not at the exit code, would install it.
8. **The client deletes every other `*.part` file in its folder,** without a word, even one that it didn't write.
9. **A folder from before fingerprints takes any key.** test/old_data opened with one that I made up.
10. **A store that's cut short after a crash opens, and can lose a halt.** After HALT and `kill -9`, I cut the last 100 bytes of data off state.1, as an unfinished copy might. The server logged a torn write and started, with the release open. After a clean stop it refuses such a folder.
11. **Swapping the data folder for a copy while the server runs can lose a halt.** In two of three tries, a HALT sent straight after the swap got OK, and the release was open after a restart. Three seconds after the swap it gets `ERR down`, and the log says why.

NOTES.md's open question stands: after `SOAK … 0s`, a paused release shows `soak_left=0s` and doesn't widen.
