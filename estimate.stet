// Estimates how many periods a key appeared in before it was sampled.
import ./report { Periods }
import ./trail { Evidence }

// The rate is the one just before the key's first sample. A key that keeps appearing is missed
// (1 - rate) / rate times on average before it's sampled. But crediting every key with that would
// make one that appeared once look persistent, so a key gets no more than it would have had at its
// own pace.
pub fn missed_periods(evidence: Evidence, window: Periods, rate: F64) -> F64 {
  proved require window.first <= evidence.followed_since <= window.last and evidence.periods >= 1

  followed = Periods { first: evidence.followed_since, last: window.last }
  unobserved = window.count() - followed.count()

  // The first appearance is why the key is followed, so it says nothing about the key's pace.
  pace = F64(evidence.periods - 1) / F64(followed.count())
  min(pace * F64(unobserved), (1.0 - rate) / rate)
}
