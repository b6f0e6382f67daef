// The bytes on their way in one direction. Timing is decided elsewhere, and can only choose how
// many of them go next.

pub type Link {
  pub readonly in_transit: List<u8> = [],
  pub readonly sent: ProofOnly<List<u8>> = proof_only([]),
  pub readonly delivered: ProofOnly<List<u8>> = proof_only([]),
}
  // No byte is altered, dropped, duplicated or reordered.
  claim @delivered + @in_transit == @sent

pub fn Link.new() -> Link { Link {} }

pub fn Link.send(edit self, bytes: [u8]) {
  claim @sent == old @sent + bytes and @delivered == old @delivered

  @sent = proof_only(@sent + bytes)
  @in_transit.extend(bytes)
}

// Removes the next `size` bytes, and returns them.
pub fn Link.deliver(edit self, size: Size) -> List<u8> {
  require size <= @in_transit.size
  claim result.size == size and result == (old @in_transit)[..size]
  claim @delivered == old @delivered + result and @sent == old @sent

  chunk = copy @in_transit[..size]
  @in_transit.remove_range(0, size)
  @delivered = proof_only(@delivered + chunk)
  chunk
}

test "bytes leave in the order that they came" {
  var link = Link.new()
  link.send("abc")
  expect link.deliver(2) == "ab"
  link.send("de")
  expect link.deliver(0) == "" and link.deliver(3) == "cde" and link.in_transit == ""
}
