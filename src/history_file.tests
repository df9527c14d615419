import ./policy { Policy }
import ./reports { Report }
import ./samples { results_of, saved_history }

test "a history reads back, unless it's cut short or has a byte changed" {
  var history = History()
  _ = history.record("a", [Report { id: 1, results: results_of("PPFM") }], Policy { evidence: 1 })
  saved = encode(history)
  expect decode(saved) == history

  for at in 0..saved.size {
    var damaged = copy saved
    damaged[at] ^= 1
    expect decode(damaged) fails :not_a_history | :damaged
    expect decode(saved[..at]) fails :not_a_history | :damaged
  }
}

// The first version saved this.
const first_layout = """
  666c616b7920686973746f72790ada0452f786bf19cf57009449de34e909f7631f40af38153c05a3d31f8bb826f9702c
  c0ce1fd239c2c6deccf7840a6c4161853c111f4d287bea95dfff815681a102c090f8bb0000014100815681a102c090f8
  bb0000004162853c111f4d287bea95dfff815681a102c090f8bb0000014100815681a102c090f8bb0000004163853c11
  1f4d287bea95dfff815681a102c090f8bb0000014100815681a102c090f8bb0000004164853c111f4d287bea95dfff81
  5681a102c090f8bb0001e04081568160024165853c111f4d287bea95dfff815681a102c090f8bb0101e0408156816001
  4166853c111f4d287bea95dfff815681a102c090f8bb0101e040815681600162413141320103
  """

test "a history from the first version is still read" {
  history = decode(saved_history(first_layout))
  expect history.quarantined_tests() == ["a", "b", "c"] and history.tests["d"].clean_streak == 2
  expect (history.runs, history.outages, history.report_ids.size) == (3, 1, 3)
}

test "a history in an unknown layout is refused" {
  body = bytes.encode([1, 2, 3])
  expect decode(concat([signature, crc.crc32(0, body).be_bytes(), body])) fails :other_version
}
