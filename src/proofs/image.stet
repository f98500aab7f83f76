// What follows from the format of an image.
part of image

pub proof fn reads_back(store: [u8], number: u64, state: State, entries: [Entry]) {
  require has_image(store, number, state, entries)
  require is_lawful(state, entries) and has_counts_left(state, entries)

  claim load(store) is some(found)
    and found.number == number
    and found.state == state
    and found.entries == entries
}

// A write that stops at any byte, over another save of as many readings, leaves one of the two or
// nothing sound. That doesn't rest on the checksum.
pub proof fn is_never_mixed(was: [u8], written: [u8], count: Size, cut: Size, torn: [u8]) {
  require is_whole(was, count) and is_whole(written, count)
  require was.load_le64(number_offset) != written.load_le64(number_offset)
  require cut <= size_for(count) and torn == written[..cut] + was[cut..]

  claim load(torn) is none or torn == was or torn[..size_for(count)] == written[..size_for(count)]

  last = entry_offset(count) + 8
  loads_same(was, count_offset, written, count_offset)
  loads_same(torn, count_offset, was, count_offset)
  if load(torn) is not none {
    prove torn.load_le64(last) == torn.load_le64(number_offset)
    loads_same(was, 0, written, 0)
    loads_same(torn, number_offset, was, number_offset)
    loads_same(torn, last, written, last)

    // The save's number is the same at both ends, so either both copies are old or both are new.
    prove if cut < count_offset { torn == was } else { torn[..last + 8] == written[..last + 8] }
  }
}

pub proof fn is_never_a_message(bytes: [u8]) {
  claim load(bytes) is none or not (message.decode(bytes) succeeds)
}
