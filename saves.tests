import ./margin { Margins }

fn one_key() -> Save {
  night = Periods { first: 3, last: 3 }
  samples: List<Sample> = [Sample { period: 3, priority: 500, counted_before: 0 }]
  Save {
    window: 30,
    capacity: 100,
    rate: 0.5,
    periods: night,
    own: PerPeriod { first: 3, thresholds: [1000] },
    cuts: [Cut { period: 3, threshold: 2000 }],
    sampled: [night],
    carried: [Carried { until: 3, margins: Margins { spared: 0.25, lowered: 0.125 } }],
    trails: [SavedTrail { key: [1, 2], hash: 7, samples, last_seen: 3, counted: 1 }],
  }
}

fn either_format() -> List<u8> {
  encode(each(Contents { save: one_key() }, Contents { save: one_key(), forgotten_until: [3] }))
}

test "a save reads back as it was written" (contents: Contents) {
  for each in [contents, Contents { save: contents.save }] { expect decode(encode(each)) == each }
}

test "a save that's cut short or added to is damaged" {
  saved = either_format()
  for size in 0..saved.size { expect decode(saved[..size]) fails :damaged }
  for byte in 0..256 { expect decode(concat([saved, [u8(byte)]])) fails :damaged }
}

test "a changed byte is damage, unless it makes the format's number an unknown one" {
  saved = either_format()
  for at in 0..saved.size {
    for flipped in 1..256 {
      var changed = copy saved
      changed[at] ^= u8(flipped)
      is_unknown = at == magic_bytes.size and changed[at] is not 1..=2
      expected: RestoreError = if is_unknown { :unknown_format(changed[at]) } else { :damaged }
      expect (decode(changed) fails e) and e == expected
    }
  }
}

test "a later format is unknown, whatever follows its number" (rest: List<u8>) {
  expect decode(concat([magic_bytes, [3], rest])) fails :unknown_format(3)
}

test "no text is a save" (text: Text) {
  expect decode(text) fails :damaged
  expect decode("quiet{text}") fails :damaged
}

test "other bytes are damaged, even with the right magic bytes and checksum" (other: List<u8>) {
  var sealed = concat([magic_bytes, [u8(each(1, 2))], other])
  sealed.put_le64(crc.crc64(0, sealed))
  expect decode(sealed) fails :damaged
}

test "each refusal can be shown to a person" {
  expect "{RestoreError.unknown_format(2)}"
    == "the save is in format 2, which this version doesn't know"
  expect "{RestoreError.damaged}" == "the save is damaged, or isn't a save of this kind of tracker"
  expect "{RestoreError.different_rate(Rates { saved: 1.0, requested: 0.5 })}"
    == "the save's rate is 1, and can't change to 0.5"
  expect "{RestoreError.different_hash}"
    == "the hash function isn't the one that the save was made with"
}
