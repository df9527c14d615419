// The history as it's saved: a signature, a checksum, and then the encoded History.
import bytes
import crc
import ./history { History }

pub table UnreadableHistory | message: Str {
  not_a_history             | "the history file wasn't written by this program"
  damaged                   | "the history file is damaged"
  other_version             | "the history file was written by another version of this program"
}

const signature = "flaky history\n"

pub fn encode(history: History) -> List<u8> {
  claim decode(result) == history

  // That ignores the order of a Set, which the revisions' numbers depend on.
  claim decode(result).revisions.keys() == history.revisions.keys()

  body = bytes.encode(history)
  concat([signature, crc.crc32(0, body).be_bytes(), body])
}

pub fn decode(contents: [u8]) -> History {
  rest = contents.strip_prefix(signature) else fail UnreadableHistory.not_a_history
  checksum = rest.be32(0) else fail UnreadableHistory.damaged
  body = rest[4..]
  if crc.crc32(0, body) != checksum { fail UnreadableHistory.damaged }
  bytes.try_decode<History>(body) else fail UnreadableHistory.other_version
}
