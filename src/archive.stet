// Reads and packs a CSV file of profiles on all cores, without ever holding its text.
//
// It gives up on anything that's unusual or wrong. The plain reader in profiles.stet then has the
// last word, so every message is that one's.
import cores
import ./design { Dbar }
import ./drift { Drift, Page, Place }
import ./scanner { Part, Scanner }
import ./shape { Header, Unusual, row_bytes }

// Each core takes a part at a time, and reads it through a buffer that stays in its cache.
pub data Sizes { part_bytes: Size = 1 << 22, buffer_bytes: Size = 1 << 16 }
  where part_bytes > 0 and buffer_bytes >= 2 * row_bytes

// `fill` gets an offset, fills a buffer with the bytes from there, and says whether it could.
pub fn read(
  size: Size,
  target: Dbar,
  sizes: Sizes,
  fill: concurrent fn(Size, edit [u8]) -> Bool,
) -> Drift? {
  var top = List.filled(min(size, sizes.buffer_bytes), u8(0))
  if not fill(0, edit top) { return none }
  header_size = (try top.find('\n')) + 1
  header = Header.parse(top[..header_size]) catch _ { return none }

  starts = List.filled_by(
    (size - header_size).ceil_div(sizes.part_bytes),
    index => header_size + index * sizes.part_bytes,
  )
  parts = cores.map(starts, start => {
    var scanner = Scanner.new(header, start == header_size, start + sizes.part_bytes)
    feed(edit scanner, start, size, sizes.buffer_bytes, fill)
    scanner.finish()
  }) catch _ {
    return none
  }

  // A file has to have a whole profile.
  found = try join(parts)
  if found.whole(target).is_empty() { none } else { found }
}

pub fn read_bytes(bytes: [u8], target: Dbar, sizes: Sizes) -> Drift? {
  read(bytes.size, target, sizes, (at, edit into) => {
    into.copy_from(bytes[at..][..into.size])
    true
  })
}

// Gives a scanner the lines that begin at `start` or after, until it's done or the file ends.
fn feed(
  edit scanner: Scanner,
  start: Size,
  size: Size,
  buffer_bytes: Size,
  fill: concurrent fn(Size, edit [u8]) -> Bool,
) {
  var buffer = List.filled(min(buffer_bytes, size) + 1 + row_bytes, u8(0)), at = start - 1
  var is_mid_line = true
  while at < size and not scanner.is_done() {
    var end = min(buffer_bytes, size - at)
    if not fill(at, edit buffer[..end]) { fail Unusual {} }

    // The last line needn't have a line ending, but half of one is a mistake.
    is_last = at + end == size
    if is_last and buffer[end - 1] != '\n' {
      if buffer[end - 1] == '\r' { fail Unusual {} }
      buffer[end] = '\n'
      end += 1
    }

    buffer[end..][..row_bytes].fill(0)
    skipped = if is_mid_line { (buffer[..end].find('\n') else fail Unusual {}) + 1 } else { 0 }
    is_mid_line = false

    // The start of a line that's cut off is read again with the rest of it.
    at += skipped + scanner.scan(buffer[skipped..end + row_bytes], at + skipped)
    if is_last and at < size and not scanner.is_done() { fail Unusual {} }
  }
}

// Returns none if a profile's rows may not all have been together.
fn join(take parts: List<Part>) -> Drift? {
  if has_repeated_hash(parts) { return none }

  var pages = List<Page>(), places = List<Place>()
  places.reserve_exact(parts.sum(part => part.places.size))
  for index, part in take parts {
    for place in part.places { places.push(Place { ..place, page: try u32.of(index) }) }
    pages.push(take part.page)
  }

  :packed(pages, places)
}

// This runs on one core while the others wait, and a Set is slower. An empty slot is 0, so a hash
// of 0 counts as repeated, which does no harm.
fn has_repeated_hash(parts: [Part]) -> Bool {
  count = parts.sum(part => part.hashes.size)
  var slots = List.filled(count + count / 2 + 1, u64(0))
  for part in parts {
    for hash in part.hashes {
      var at = Int(hash.mul_high(u64(slots.size)))
      while slots[at] != 0 and slots[at] != hash {
        at = if at + 1 < slots.size { at + 1 } else { 0 }
      }

      if slots[at] == hash { return true }
      slots[at] = hash
    }
  }

  false
}
