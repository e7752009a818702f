# The devices' protocol
A device sends a request in one UDP datagram, and the server sends one reply. Any request is safe to repeat, so a device that hears nothing asks again, with a new nonce. A datagram that's malformed or wrongly signed gets no reply. An exact copy of one that was answered changes nothing, and may get no reply either.

Numbers are big-endian. A *name* is a length byte and 1 to 64 printable ASCII characters, with no space. A *version* is three 16-bit numbers. A *tag* is an HMAC-SHA-256, of 32 bytes, under the device's own key.

The console's `KEY` gives a device's key. It's the HMAC-SHA-256, under the fleet key, of a text such as `device {4:lamp} {2:17}`, in which the model and the serial each follow their length.

## Requests
| Field | Bytes | |
|-|-|-|
| magic | 2 | `FQ` |
| nonce | 8 | New for every datagram, even a repeat. It may be random, or a counter that survives restarts |
| pass | 8 | From the latest `retry`, or else 0 |
| model, serial | a name each | Together they identify the device |
| kind | 1 | See below |
| version | 6 | |
| index | 4 | Only in `block` |
| tag | 32 | Of all of the above |

| Kind | The version is | The reply, unless it's `refused` or `retry` |
|-|-|-|
| 1 `check` | the one that's running | `offer` |
| 2 `block` | the one that was offered | `block` |
| 3 `install` | the same | `permitted` |
| 4 `succeeded`, 5 `failed` | the same, even if the device went back to its old one | `recorded` |

## Replies
A reply is `FA`, a kind, its body, and a tag. The tag is of those three followed by the whole request, so it's good for that request alone.

| Kind | Body |
|-|-|
| 1 `offer` | The version, the image's size in 4 bytes, and its SHA-256 |
| 2 `block` | The image's 1,024 bytes from 1,024 × index. The last block may be shorter |
| 3 `permitted` | |
| 4 `recorded` | |
| 5 `refused` | A reason, in 1 byte |
| 6 `retry` | A pass, in 8 bytes. Ask again with it. It shows that the device's address isn't forged, and lasts until that changes, or for an hour at most. The server may end it sooner |

| Reason | |
|-|-|
| 1 `nothing_newer` | The model has no release that's newer than what's running |
| 2 `wave_full` | The wave has no free place, or the release is paused. Ask again later. If it answers `install`, the device keeps its place |
| 3 `halted` | The release is halted for this model |
| 4 `superseded` | There's a newer release, so check again |
| 5 `not_admitted` | The device has no place in that release, or has lost it. Check again, and keep the blocks |
| 6 `reported` | The device has already reported on this release |
| 7 `not_permitted` | The report isn't counted, because the device never had permission to install |
| 8 `no_such_block` | The index is past the end of the image |
| 9 `busy` | The server couldn't use its disk, or its copy of the image is damaged. Ask again later |

## An update
1. Send `check` now and then. An `offer` gives the device a place in the open wave.
2. Fetch the blocks in any order, and keep each whose tag is right. The server doesn't track them, so to resume, just ask for those that are missing.
3. Compare the image's SHA-256 with the offer's.
4. Send `install`, and on `permitted`, install at once. Never save a permission for later.
5. After restarting, send `succeeded` or `failed` until it's `recorded`.
6. If a fault shows later, send `failed`, however long ago the success was. It replaces that success. A wave may soak before it widens to wait for such reports, and a soak can't notice a device that dies without sending one.
