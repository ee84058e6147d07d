// Which of an OPT record's options a client may be sent, for claims. An option is a code, a size,
// and then that many bytes of data (RFC 6891, section 6.1.2).

import ./meaning { word_at }

pub spec data Option { code: Int, data: [u8] }

pub spec fn has_option(bytes: [u8]) -> Bool {
  bytes.size >= 4 and bytes.size >= 4 + word_at(bytes, 2)
}

// Returns the whole option that the bytes begin with.
pub spec fn first_option(bytes: [u8]) -> Option {
  require has_option(bytes)

  Option { code: word_at(bytes, 0), data: bytes[4..4 + word_at(bytes, 2)] }
}

// Any last bytes that aren't a whole option are ignored.
pub spec fn options_in(bytes: [u8]) -> [Option] {
  decreases bytes.size

  if not has_option(bytes) { return [] }
  [first_option(bytes)] + options_in(bytes[4 + word_at(bytes, 2)..])
}

// A cookie begins with the client's own eight bytes. The fourth byte of a subnet is the server's.
pub spec fn agree(ours: Option, theirs: Option) -> Bool {
  if ours.code != theirs.code { return false }
  (a, b) = (ours.data, theirs.data)
  (ours.code == 10 and a.size >= 8 and b.size >= 8 and a[..8] == b[..8])
    or (ours.code == 8 and a.size >= 4 and b.size >= 4 and a[..3] == b[..3] and a[4..] == b[4..])
}

pub spec fn may_be_sent(option: Option, asked: [Option]) -> Bool {
  (option.code != 8 and option.code != 10) or any theirs in asked { agree(option, theirs) }
}

// Returns the bytes of just the whole options that may be sent.
pub spec fn options_for(bytes: [u8], asked: [Option]) -> [u8] {
  decreases bytes.size
  claim result.size <= bytes.size

  if not has_option(bytes) { return [] }
  end = 4 + word_at(bytes, 2)
  rest = options_for(bytes[end..], asked)
  if may_be_sent(first_option(bytes), asked) { bytes[..end] + rest } else { rest }
}

// A client that reads those bytes finds just those options.
pub proof fn sent_options_read_back(bytes: [u8], asked: [Option]) {
  decreases bytes.size
  claim options_in(options_for(bytes, asked))
    == options_in(bytes).filter(option => may_be_sent(option, asked))

  if has_option(bytes) {
    end = 4 + word_at(bytes, 2)
    sent_options_read_back(bytes[end..], asked)
  }
}
