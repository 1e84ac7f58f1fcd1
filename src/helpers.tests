// Tests write audio as a list of (left, right) pairs.
pub type Pair = (i16, i16)

pub fn to_bytes(pairs: [Pair]) -> List<u8> {
  var bytes = List<u8>()
  for (left, right) in pairs {
    bytes.put_le16(u16.wrap(left))
    bytes.put_le16(u16.wrap(right))
  }

  bytes
}
