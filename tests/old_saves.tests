// Reads the saves that earlier versions wrote. Every later version has to read these bytes, so they
// must never be written afresh.
import codec
import ../quiet { Settings, Tracker }
import ../saves
import /test/helpers/hashes { own_number }
import ./helpers { counts, month, restored_numbers, restored_texts }
import ./trackers { forgetful, mended, three_weeks, veteran }

fn bytes_of(base64: Str) -> List<u8> {
  codec.from_base64(base64.replace("\n", "")) else panic("it's base64")
}

// The last version that couldn't forget made this of `three_weeks`.
const before_forgetting = """
  /3F1aWV0AYmqCo4OrxbkMt+TuZWRpSXW5O6CwJDrsgBAgsCQ+LsBFRge4gAAAAAAAPA/oQLAkPi7ARVgGqCGAWCiBclceaCa
  rwy4FLkUTk1iYWNrdXAgZmFpbGVktAQ2Zxtr7XfN3gAAHtDxAWc6FQsBAQAe9lL1gUQQBgICAB5Q2S2gonIGAwMAHreeEEvH
  VA4EBAAeWPc3B7YxFwUFAB6XKVvWu6QaBgYAHt/6Gl5zthgHBwAeQBXKuw2ADQgIAB65lGp0klILCQkAHnC37JCKXhMKCgAe
  Vgk7M9I4CAsLAB5UcdgoykUHDAwAHnEOFr/8Wh8NDQAeVqvBQSbCFg4OAB4YjpXnmQALDw8AHuhveMQoRhAQEAAeuCyw2cw8
  EhERAB7NQ2UDIFUJEhIAHiB9mHQpxhoTEwAe/oEOGZhxDhQUH61yZXb2p5jEA0pJZGlzayBmdWxsowQ2Zxtr7XfN3gAGHhw5
  Q4vgyxgHAQYeDidTP5xWFg4CAB4FD0XkXGYTFRUf0SUqD+Tivril3TPcQ6hXWA==
  """

test "a key in an older version's save can be forgotten" {
  var tracker = restored_texts(bytes_of(before_forgetting), month)
  expect counts(tracker, 1) == [("backup failed", 20)]
  expect tracker.forget("backup failed") and tracker.report(10) == mended().report(10)
}

test "a tracker that forgets nothing saves the bytes that it used to" {
  expect three_weeks().save() == bytes_of(before_forgetting)
}

// The versions that wrote the next two saves kept smaller margins.
fn without_margins(saved: [u8]) -> List<u8> {
  var contents = saves.decode(saved)
  contents.save.carried.clear()
  saves.encode(contents)
}

// This was made of `veteran`.
const format_1 = """
  /3F1aWV0AYmqCo4OrxbkMt+TuZWRpSXW5O6CwJDrsgFAgsCQ+LsCBQTiAAAAAAAA4D+iAsCQ+LsBAgQFoQLBus3eHi9N/wy0
  FQIECKEC+pvZrwSCQia8SuKfsw0Req7sP+JALAxwvSDKP6gFyVx5oJqvDLgUuQRBBqEENmcba+13zd4AAR46KVBxWu8BAQUG
  AkELoQQ2Zxtr7XfN3gAAHoRN7yndQAEBAgsCQROhBDZnG2vtd83eAAAeLk3/DLQVAgECEwFCGCWhBDZnG2vtd83eAAAe51JZ
  nM2uAQEBGCUBQRChBDZnG2vtd83eAAAdc3a70JdgAgIQAUEAoQQ2Zxtr7XfN3gAAHg41Si0xZwMFBQABQQGhBDZnG2vtd83e
  AAAeLfg85UV3BgUFAQFBBKEENmcba+13zd4AAB47HSrMB7wCBQUE67YZoBiPAJg=
  """

test "a save in format 1 is still read" {
  saved = bytes_of(format_1)
  tracker = restored_numbers(saved, Settings { window: 4, capacity: 8, rate: 0.5 })
  expect tracker.report(10) == veteran().report(10) and tracker.save() == saved
  expect without_margins(saved) == without_margins(veteran().save())
}

// This was made of `forgetful`.
const format_2 = """
  /3F1aWV0AoK3sp/IiaoKjg6vFuQy35O5lZGlJdbk7oLAkOuyAUCCwJD4uwMGBOIAAAAAAADgP6ICwJD4uwECBAahAsG6zd4e
  L03/DLQVAgQIoQL6m9mvBIJCJrxK4p+zDRF6ruw/4kAsDHC9IMo/owXJXHmgmq8MuBS5AkEAogQ2Zxtr7XfN3gAAHg41Si0x
  ZwMFAQAe1I+O4XN5CgYGAAFBAaEENmcba+13zd4AAB4t+DzlRXcGBQUBAUEEoQQ2Zxtr7XfN3gAAHjsdKswHvAIFBQRjBQXg
  tvolSuTgvbA=
  """

test "a save in format 2 is still read" {
  saved = bytes_of(format_2)
  tracker = restored_numbers(saved, Settings { window: 4, capacity: 8, rate: 0.5 })
  expect tracker.report(10) == forgetful().report(10) and tracker.save() == saved
  expect without_margins(saved) == without_margins(forgetful().save())
}

test "an earlier version's save gets the margin for a flood that has expired" {
  // The shares are 1 and 0.
  settings = Settings { window: each(50, 100), capacity: 100, rate: 0.5 }
  var tracker = Tracker<Int>.new(own_number, settings)
  for key in 0..2000 { tracker.observe(key, 1) }
  tracker.advance(settings.window + 1)
  report = restored_numbers(without_margins(tracker.save()), settings).report(0)
  expect report == tracker.report(0) and report.chance_of_detection(1) < 0.25
}
