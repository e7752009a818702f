// The datagrams between a device and the server. PROTOCOL.md describes them byte by byte.
must not panic

import cursor
import sha256
import ./names { Image, ImageSize, Model, Serial, Version }

pub const block_size = 1_024
pub const max_request_size = 256
pub const max_reply_size = 3 + block_size + tag_size

const tag_size = 32
const request_magic = "FQ"
const reply_magic = "FA"

pub type DeviceKey = [u8; 32]
pub type Outcome = succeeded | failed

pub type Question =
  | check(running: Version)
  | block(version: Version, index: u32)
  | install(version: Version)
  | report(version: Version, outcome: Outcome)

// `nonce` is new for each request, and `pass` is the latest that the server gave this device.
pub data Request { nonce: u64, pass: u64, model: Model, serial: Serial, question: Question }

pub table Refusal | code: u8 {
  nothing_newer   | 1
  wave_full       | 2
  halted          | 3
  superseded      | 4
  not_admitted    | 5
  reported        | 6
  not_permitted   | 7
  no_such_block   | 8
  busy            | 9
}

pub type Reply =
  | offer(version: Version, image: Image)
  | block(bytes: List<u8>)
  | permitted
  | recorded
  | refused(Refusal)
  | retry(pass: u64)

// ## Requests

pub fn encode_request(request: Request, key: DeviceKey) -> List<u8> {
  var out = copy request_magic.bytes
  out.put_be64(request.nonce)
  out.put_be64(request.pass)
  put_name(edit out, request.model)
  put_name(edit out, request.serial)
  (kind, version) = match request.question {
    :check(version) => (1, version)
    :block(version, _) => (2, version)
    :install(version) => (3, version)
    :report(version, :succeeded) => (4, version)
    :report(version, :failed) => (5, version)
  }

  out.push(u8(kind))
  put_version(edit out, version)
  if request.question is :block(_, index) { out.put_be32(index) }
  out.extend(sha256.sign(key, out).to_send())
  out
}

// Says what a datagram asks, and which device it claims to be from. Check that with `is_signed`.
pub fn decode_request(datagram: [u8]) -> Request? {
  (signed, _) = try split_tag(datagram)
  var input = cursor.new(try signed.strip_prefix(request_magic))
  request = read_request(edit input) catch _ { none }
  if input.is_at_end() { request } else { none }
}

pub fn is_signed(datagram: [u8], key: DeviceKey) -> Bool {
  // The tag covers every byte before it.
  spec end = datagram.size - 32
  claim result == (end >= 0 and datagram[end..] == sha256.hmac_of(key, datagram[..end]))

  split_tag(datagram) is some((signed, tag)) and sha256.verify(key, signed, tag)
}

fn read_request(edit input: cursor.Cursor) -> Request? {
  nonce = input.be64()
  pass = input.be64()
  model = try Model.of(try read_name(edit input))
  serial = try Serial.of(try read_name(edit input))
  kind = input.u8()
  version = read_version(edit input)
  question: Question = match kind {
    1 => :check(version)
    2 => :block(version, input.be32())
    3 => :install(version)
    4 => :report(version, :succeeded)
    5 => :report(version, :failed)
    else => return none
  }

  Request { nonce, pass, model, serial, question }
}

// ## Replies
// A reply's tag covers the whole request too, so a permission that was recorded before a halt can't
// be played back after it, and a block can't be taken for another.

pub fn encode_reply(reply: Reply, request: [u8], key: DeviceKey) -> List<u8> {
  var out = copy reply_magic.bytes
  match reply {
    :offer(version, image) => {
      out.push(1)
      put_version(edit out, version)
      out.put_be32(u32(image.size))
      out.extend(image.digest)
    }
    :block(bytes) => {
      out.push(2)
      out.extend(bytes)
    }
    :permitted => out.push(3)
    :recorded => out.push(4)
    :refused(refusal) => out.extend([5, refusal.code])
    :retry(pass) => {
      out.push(6)
      out.put_be64(pass)
    }
  }

  out.extend(reply_tag(out, request, key).to_send())
  out
}

// Returns none unless this is the server's reply to exactly that request.
pub fn decode_reply(datagram: [u8], request: [u8], key: DeviceKey) -> Reply? {
  spec end = datagram.size - 32
  claim if result is not none {
    end >= 0 and datagram[end..] == sha256.hmac_of(key, datagram[..end] + request)
  }

  (signed, tag) = try split_tag(datagram)
  if not reply_tag(signed, request, key).matches(tag) { return none }
  var input = cursor.new(try signed.strip_prefix(reply_magic))
  reply = read_reply(edit input) catch _ { none }
  if input.is_at_end() { reply } else { none }
}

fn reply_tag(reply: [u8], request: [u8], key: DeviceKey) -> sha256.Mac {
  var mac = sha256.Hmac.new(key)
  mac.add(reply)
  mac.add(request)
  mac.digest()
}

fn read_reply(edit input: cursor.Cursor) -> Reply? {
  match input.u8() {
    1 => {
      version = read_version(edit input)
      size = try ImageSize.of(input.be32())
      var digest = [u8(0); 32]
      for edit byte in digest { byte = input.u8() }
      :offer(version, Image { size, digest })
    }
    2 => :block(input.bytes(input.remaining()))
    3 => :permitted
    4 => :recorded
    5 => {
      code = input.u8()
      :refused(try Refusal.all.first_where(refusal => refusal.code == code))
    }
    6 => :retry(input.be64())
    else => none
  }
}

// ## Fields

fn split_tag(datagram: [u8]) -> ([u8], [u8])? {
  if datagram.size < tag_size { return none }
  (datagram[..datagram.size - tag_size], datagram[datagram.size - tag_size..])
}

fn put_name(edit out: List<u8>, name: Str) {
  require name.size <= names.max_name_size

  out.push(u8(name.size))
  out.extend(name)
}

fn read_name(edit input: cursor.Cursor) -> Text? {
  size = input.u8()
  Text(try input.bytes(size).utf8())
}

fn put_version(edit out: List<u8>, version: Version) {
  for part in [version.major, version.minor, version.patch] { out.put_be16(part) }
}

fn read_version(edit input: cursor.Cursor) -> Version {
  Version { major: input.be16(), minor: input.be16(), patch: input.be16() }
}
