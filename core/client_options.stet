// Takes other clients' cookies (RFC 7873) and subnets (RFC 7871) out of an OPT record's data.

import ../specs/meaning { word_at }
import ../specs/options { Option, first_option, has_option, may_be_sent, options_for, options_in }

const option_head_size = 4  // A code, and the data's size.
const subnet_code = 8
const cookie_code = 10

// The server adds its own bytes to a cookie after these, and fills in a subnet's scope.
const client_cookie_size = 8
const scope_at = 3

// An option's code, and the part of its data that says whose it is. Two options agree if they have
// the same key. Each OPT record can have thousands, so they're looked up and not compared in pairs.
type OptionKey { code: u16, client_part: List<u8> }

// The cookies and subnets that one client sent.
pub type ClientOptions { keys: Set<OptionKey> }

spec fn OptionKey.is_of(self, option: Option) -> Bool {
  bytes = option.data
  @code == option.code
    and ((@code == 10 and bytes.size >= 8 and @client_part == bytes[..8])
      or (@code == 8 and bytes.size >= 4 and @client_part == bytes[..3] + bytes[4..]))
}

pub spec fn ClientOptions.are(self, asked: [Option]) -> Bool {
  every key: OptionKey {
    @keys.has(key) == any option in asked { key.is_of(option) }
  }
}

pub fn ClientOptions.new(bytes: [u8]) -> ClientOptions {
  claim result.are(options_in(bytes))

  var keys = Set<OptionKey>(), rest = bytes
  spec var seen: [Option] = []
  while option_size(rest) is some(size) {
    invariant seen + options_in(rest) == options_in(bytes)
    invariant every key: OptionKey {
      keys.has(key) == any option in seen { key.is_of(option) }
    }

    decreases rest.size

    if key_of(rest.load_be16(0), rest[option_head_size..size]) is some(key) { keys.add(key) }
    spec seen = seen + [first_option(rest)]
    rest = rest[size..]
  }

  ClientOptions { keys }
}

// Returns the whole options that this client may be sent.
pub fn ClientOptions.pick_from(self, bytes: [u8], asked: ProofOnly<List<Option>>) -> List<u8> {
  proved require @are(asked)
  claim result == options_for(bytes, asked)

  var kept = List<u8>(), rest = bytes
  while option_size(rest) is some(size) {
    invariant kept + options_for(rest, asked) == options_for(bytes, asked)
    decreases rest.size

    if @may_get(rest.load_be16(0), rest[option_head_size..size], asked) {
      kept.extend(rest[..size])
    }

    rest = rest[size..]
  }

  kept
}

fn ClientOptions.may_get(self, code: u16, bytes: [u8], asked: ProofOnly<List<Option>>) -> Bool {
  proved require @are(asked)
  claim result == may_be_sent(Option { code, data: bytes }, asked)

  if code != subnet_code and code != cookie_code { return true }
  key = key_of(code, bytes) else return false
  @keys.has(key)
}

// Returns the size of the option that the bytes begin with, or none if they don't have all of one.
fn option_size(bytes: [u8]) -> Size? {
  claim if result is some(size) {
    has_option(bytes) and size == 4 + word_at(bytes, 2)
  } else {
    not has_option(bytes)
  }

  size = option_head_size + Int(try bytes.be16(2))
  if size <= bytes.size { size } else { none }
}

// Returns none for other codes, and for data that's too short to agree with any.
fn key_of(code: u16, bytes: [u8]) -> OptionKey? {
  claim every key: OptionKey { key.is_of(Option { code, data: bytes }) == (result == key) }

  if code == cookie_code and bytes.size >= client_cookie_size {
    OptionKey { code, client_part: bytes[..client_cookie_size] }
  } else if code == subnet_code and bytes.size > scope_at {
    OptionKey { code, client_part: bytes[..scope_at] + bytes[scope_at + 1..] }
  } else {
    none
  }
}
