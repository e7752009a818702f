const key: DeviceKey = [7; 32]
const version = Version { major: 1, minor: 2, patch: 3 }
const sample = Request { nonce: 5, pass: 6, model: "m", serial: "s1", question: :block(version, 9) }

test "a request is laid out as PROTOCOL.md says" {
  expect encode_request(sample, key)[..34] == concat([
    "FQ",
    [0, 0, 0, 0, 0, 0, 0, 5],
    [0, 0, 0, 0, 0, 0, 0, 6],
    [1, 'm', 2, 's', '1'],
    [2, 0, 1, 0, 2, 0, 3],
    [0, 0, 0, 9],
  ])
}

test "a request reads back" (nonce: u64, pass: u64, question: Question) {
  name = each(Model("m"), Model("~".repeat(64)))
  request = Request { nonce, pass, model: name, serial: name, question }
  datagram = encode_request(request, key)
  expect datagram.size <= max_request_size
  expect decode_request(datagram) == request and is_signed(datagram, key)
  expect not is_signed(datagram, [8; 32])
}

test "a reply reads back, but only for its own request and key" (reply: Reply) {
  request = encode_request(sample, key)
  datagram = encode_reply(reply, request, key)
  expect decode_reply(datagram, request, key) == reply
  expect decode_reply(datagram, request, [8; 32]) is none
  expect decode_reply(datagram, encode_request(Request { ..sample, nonce: 6 }, key), key) is none
}

test "a datagram that's damaged or cut short anywhere is noticed" {
  request = encode_request(sample, key)
  for at in 0..request.size {
    var damaged = copy request
    damaged[at] ^= 1
    expect not is_signed(damaged, key) and decode_request(request[..at]) is none
  }

  reply = encode_reply(:block("some firmware"), request, key)
  for at in 0..reply.size {
    var damaged = copy reply
    damaged[at] ^= 1
    expect decode_reply(damaged, request, key) is none
    expect decode_reply(reply[..at], request, key) is none
  }
}

test "a datagram that's rightly signed, but of an unknown kind or the wrong size, is dropped" {
  request = encode_request(sample, key)
  unsigned = request[..request.size - 32]
  var unknown = copy unsigned[..30]
  unknown[23] = each(0, 6)
  for body in [unknown, concat([unsigned, [0]])] {
    expect decode_request(concat([body, sha256.hmac_bytes(key, body)])) is none
  }

  for rest in [concat([[7]]), concat([[3, 0]]), concat([[5]]), concat([[5, 10]])] {
    body = concat(["FA", rest])
    datagram = concat([body, sha256.hmac_bytes(key, concat([body, request]))])
    expect decode_reply(datagram, request, key) is none
  }
}

test "a reply isn't a request, so two servers can't be set to answer each other" (reply: Reply) {
  expect decode_request(encode_reply(reply, encode_request(sample, key), key)) is none
}

test "a retry is smaller than any request, so it's no use for flooding a forged address" {
  smallest = encode_request(Request { ..sample, serial: "s", question: :check(version) }, key)
  expect encode_reply(:retry(0), smallest, key).size < smallest.size
}
