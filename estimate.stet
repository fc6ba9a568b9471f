// Estimates how many periods a key appeared in before it was sampled.
import ./report { Periods }
import ./sampling { Sampler }
import ./trail { Evidence }

// A key that keeps appearing is missed (1 - rate) / rate times on average before it's sampled. But
// crediting every key with that would make one that appeared once look persistent, so a key gets no
// more than it would have had at its own pace.
pub fn missed_periods(evidence: Evidence, window: Periods, sampler: Sampler) -> F64 {
  proved require window.first <= evidence.followed_since <= window.last and evidence.periods >= 1
  proved require evidence.longest_gap >= 0
  proved require every cut in sampler.cuts { cut.period <= window.last }

  // The rate may have recovered while the key was between two appearances. So the rate that counts
  // is the one from when it would have last appeared, going by the longest gap that it has left.
  earlier = evidence.followed_since - window.first
  last_due = if evidence.longest_gap < earlier {
    evidence.followed_since - evidence.longest_gap - 1
  } else {
    window.first
  }

  rate = sampler.rate_in(last_due)

  // The first appearance is why the key is followed, so it says nothing about the key's pace.
  followed = Periods { first: evidence.followed_since, last: window.last }
  pace = F64(evidence.periods - 1) / F64(followed.count())
  unobserved = min(earlier, sampler.partly_sampled_count(window))
  min(pace * F64(unobserved), (1.0 - rate) / rate)
}
