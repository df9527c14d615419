import ./policy { Policy }
import ./reports { Report }
import ./samples { results_of }

test "a history reads back, unless it's cut short or has a byte changed" {
  var history = History()
  _ = history.record("a", [Report { id: 1, results: results_of("PPFM") }], Policy { evidence: 1 })
  saved = encode(history)
  expect decode(saved) == history

  for at in 0..saved.size {
    var damaged = copy saved
    damaged[at] ^= 1
    expect decode(damaged) fails :not_a_history | :damaged
    expect decode(saved[..at]) fails :not_a_history | :damaged
  }
}
