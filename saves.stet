// The format of a save: how what a tracker holds is turned into bytes, and back.
//
// A save is the magic bytes, a byte for the format's number, a body in Stet's binary format, and a
// CRC-64 of all that. The body is a `Save` in format 1, and `Contents` in format 2. Users keep
// these, so a change to either or to a type in it needs a new number, and the old ones still have
// to be read.
import bytes { Bytes }
import crc
import ./cuts { Cut }
import ./margin { Carried }
import ./report { Periods }
import ./sampling { Rate }
import ./sieve { PerPeriod }
import ./trail { Sample, Trail }

// No text starts like this, so none is taken for a save in some other format.
const magic_bytes: [u8] = [0xff, 'q', 'u', 'i', 'e', 't']
const header_size = magic_bytes.size + 1
const checksum_size = 8

pub data Contents is Bytes {
  save: Save,

  // One for each of the save's trails, or else empty if none of their keys has been forgotten.
  forgotten_until: List<Int?> = [],
}

pub fn Contents.forgotten_at(self, at: Int) -> Int? { try @forgotten_until.get(at) }

// Format 1 is used wherever it will do, so that older versions can read it.
fn Contents.format(self) -> u8 {
  if @forgotten_until.is_empty() { 1 } else { 2 }
}

pub data Save is Bytes {
  window: Int where it >= 1,
  capacity: Int where it >= 1,
  rate: Rate,
  periods: Periods?,
  own: PerPeriod,
  cuts: List<Cut>,
  sampled: List<Periods>,
  carried: List<Carried>,
  trails: List<SavedTrail>,  // In the order in which their keys were taken in.
}

pub data SavedTrail {
  key: List<u8>,
  hash: u64,
  samples: List<Sample>,
  last_seen: Int,
  counted: Int,
}

// Why a tracker couldn't be restored. If several apply, it's the first.
pub type RestoreError = unknown_format(Int) | damaged | different_rate(Rates) | different_hash

pub data Rates { saved: F64, requested: F64 }

pub RestoreError is Shown {
  fn text(self) -> Text {
    match self {
      :unknown_format(number) => "the save is in format {number}, which this version doesn't know"
      :damaged => "the save is damaged, or isn't a save of this kind of tracker"
      :different_rate(rates) =>
        "the save's rate is {rates.saved}, and can't change to {rates.requested}"
      :different_hash => "the hash function isn't the one that the save was made with"
    }
  }
}

pub fn encode(contents: Contents) -> List<u8> {
  claim spells(result, contents)

  format = contents.format()
  body = if format == 1 { bytes.encode(contents.save) } else { bytes.encode(contents) }
  var out = concat([magic_bytes, [format], body])
  out.put_le64(crc.crc64(0, out))
  out
}

// Anyone can work out a checksum, so the result may still be something that no tracker could hold.
pub fn decode(saved: [u8]) -> Contents fails RestoreError {
  claim every contents: Contents {
    if spells(saved, contents) { succeeds and identical(result, contents) }
  }

  if saved.size < header_size or not saved.starts_with(magic_bytes) { fail :damaged }
  format = saved[magic_bytes.size]
  if format is not 1..=2 { fail :unknown_format(format) }

  end = saved.size - checksum_size
  if end < header_size or saved.le64(end) != crc.crc64(0, saved[..end]) { fail :damaged }
  body = saved[header_size..end]
  if format == 2 { return bytes.try_decode<Contents>(body) else fail :damaged }
  Contents { save: bytes.try_decode<Save>(body) else fail :damaged }
}

// Claims are written in terms of these definitions, which are never compiled.

pub spec fn SavedTrail.holds(self, trail: Trail) -> Bool {
  @samples == trail.samples and @last_seen == trail.last_seen and @counted == trail.counted
}

pub spec fn spells(saved: [u8], contents: Contents) -> Bool {
  opaque  // Callers needn't look inside, and the round trip's proof is far slower if they do.

  end = saved.size - checksum_size
  end >= header_size
    and saved[..magic_bytes.size] == magic_bytes
    and saved[magic_bytes.size] == contents.format()
    and if contents.format() == 1 {
      bytes.spells(saved[header_size..end], contents.save)
    } else {
      bytes.spells(saved[header_size..end], contents)
    }
    and little_endian(saved[end..]) == crc.crc64_of(0, saved[..end])
}
