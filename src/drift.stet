// All the profiles, kept so that each can be flown more than once.
import ./design { Dbar }
import ./packing
import ./profiles { Profile, Span }
import ./samples { Samples }

// Packed profiles, one after another. Each is its name's size in a byte, its name, its number of
// samples in four bytes, and its three columns.
pub type Page = List<u8>

// Where a packed profile starts, and what can be known of it without unpacking it.
pub data Place { page: u32, at: u32, span: Span }

// Profiles are packed, at about 3 bytes a sample, unless the plain reader had to read them.
pub type Drift = packed(pages: List<Page>, places: List<Place>) | loose(List<Profile>)

// The room that `start_profile` needs, beyond the name.
pub const heading_bytes = 5

// Writes what comes before a profile's columns at the start of `out`, and returns its size.
pub fn start_profile(edit out: [u8], name: [u8], count: u32) -> Size {
  out[0] = u8(name.size)
  out[1..][..name.size].copy_from(name)
  out.store_le32(1 + name.size, count)
  heading_bytes + name.size
}

// A packed profile. The columns go on to the end of the page.
data Entry { name: [u8], count: Size, columns: [u8] }

inline fn entry_at(pages: [Page], place: Place) -> Entry {
  bytes = pages[Int(place.page)][Int(place.at)..]
  name_size = Int(bytes[0])
  Entry {
    name: bytes[1..][..name_size],
    count: Int(bytes.load_le32(1 + name_size)),
    columns: bytes[heading_bytes + name_size..],
  }
}

pub fn Drift.size(self) -> Size {
  match self {
    :packed(_, places) => places.size
    :loose(profiles) => profiles.size
  }
}

pub fn Drift.name(self, index: Size) -> Str {
  match self {
    :packed(pages, places) =>
      entry_at(pages, places[index]).name.utf8() else panic("names are checked as they're read")
    :loose(profiles) => profiles[index].name
  }
}

pub fn Drift.sample_count(self, index: Size) -> Size {
  match self {
    :packed(pages, places) => entry_at(pages, places[index]).count
    :loose(profiles) => profiles[index].samples.size
  }
}

pub fn Drift.span(self, index: Size) -> Span {
  require index < @size()

  match self {
    :packed(_, places) => places[index].span
    :loose(profiles) => profiles[index].span()
  }
}

// The depth down to which a profile is tested: the target, unless its cast ends above that.
pub fn Drift.target_in(self, index: Size, target: Dbar) -> Size {
  require index < @size()

  min(Int(@span(index).last_dbar), target)
}

pub fn Drift.is_short(self, index: Size, target: Dbar) -> Bool {
  require index < @size()

  @target_in(index, target) < target
}

// The indexes of the profiles that go as deep as the target, which are the ones that are flown.
pub fn Drift.whole(self, target: Dbar) -> List<Size> {
  claim every index in result { index < @size() and not @is_short(index, target) }
  claim every index in 0..@size() { @is_short(index, target) or result.has(index) }

  @indexes().filter(index => not @is_short(index, target))
}

// And those of the rest, which are only checked for surfacing.
pub fn Drift.short(self, target: Dbar) -> List<Size> {
  claim every index in result { index < @size() }
  claim every index in 0..@size() { not @is_short(index, target) or result.has(index) }

  @indexes().filter(index => @is_short(index, target))
}

pub fn Drift.indexes(self) -> List<Size> { List.filled_by(@size(), index => index) }

pub fn Drift.load(self, index: Size, edit samples: Samples) {
  match self {
    :packed(pages, places) => {
      Entry { count, columns, .. } = entry_at(pages, places[index])
      samples.resize(count)
      var at = packing.unpack(columns, count, edit samples.dbar)
      at += packing.unpack(columns[at..], count, edit samples.celsius)
      _ = packing.unpack(columns[at..], count, edit samples.salinity)
    }
    :loose(profiles) => samples.load(profiles[index])
  }
}
