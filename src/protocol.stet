// What a rescue and its reader process say to each other. Each message follows its size.
import bytes { Bytes }
import ./coverage { Span }
import ./events { Finding, Name, Trouble, Version }

pub type Request =
  | probe  // Is the drive still there?
  | list(path: Text)
  | inspect(path: Text)
  | read(path: Text, Version, Span)

// `device` tells its file system from the others that are mounted.
pub data Source { real_path: Text, device: Int }

// A request gets one final reply. Before it, `names` and `opened` say how far it has come, so that
// the progress isn't lost if the reader then hangs.
pub type Reply =
  | names(List<Name>)
  | opened
  | present(Source)
  | listed
  | inspected(Finding)
  | bytes(List<u8>)
  | failed(Trouble)

pub Request is Bytes
pub Reply is Bytes

const header_size = 4

pub fn encode<T: Bytes<bytes.Anywhere>>(message: T) -> List<u8> {
  body = bytes.encode(message)
  concat([u32(body.size).be_bytes(), body])
}

pub data Garbled {}

// Removes the first message from what has been received. Returns none until all of it is there.
pub fn take_message<T: Bytes<bytes.Anywhere> + Owned>(edit received: List<u8>) -> T? {
  end = header_size + Int(try received.be32(0))
  if received.size < end { return none }
  message = bytes.try_decode<T>(received[header_size..end]) else fail Garbled {}
  received.remove_range(0, end)
  message
}

test "a damaged timestamp arrives unchanged" {
  version = Version { length: 0, modified_seconds: 0, modified_nanos: -1 }
  var received = encode(Reply.inspected(:file(version, 0)))
  expect take_message<Reply>(edit received) == :inspected(:file(version, 0))
}

test "messages come out whole, however they're split" (replies: List<Reply>, split: u8) {
  sent = replies.flat_map(reply => encode(reply))
  var received = List<u8>(), taken = List<Reply>()
  for piece in sent.chunks(Int(split) + 1) {
    received.extend(piece)
    while take_message<Reply>(edit received) is some(reply) { taken.push(reply) }
  }

  expect taken == replies and received.is_empty()
}
