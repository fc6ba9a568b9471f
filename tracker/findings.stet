// How `report` works out the window's rates, and each followed key's finding.
part of quiet

// Returns the window's stretches, and whether any has less than the requested rate.
fn Tracker.rates(self, window: Periods) -> (List<Stretch>, Bool) {
  proved require @periods == window

  claim report.divides(result.0, window) and result.0.all(stretch => @sampler.is_rate_of(stretch))
  claim result.1 == @sampler.is_lowered(window)

  spans = @sampler.spans(window)
  (
    margin.with_margins(spans, @sampler, @load(window), @carried),
    spans.any(span => span.threshold < @sampler.requested),
  )
}

fn Tracker.load(self, window: Periods) -> Load {
  Load { settings: @settings, window, sample_count: @sample_count }
}

// One finding for each followed key, in the order in which they were taken in.
fn Tracker.findings(self, window: Periods, blinds: [Blind]) -> List<Finding<K>> {
  proved require @periods == window

  claim result.all_distinct(finding => finding.key)
  claim every finding in result { finding.guaranteed >= 1 }
  claim if @has_history {
    every finding in result { history.is_true(finding, @seen, window) }
  }

  claim if @is_faithful() {
    every finding in result { @is_first_sample(finding.key, finding.followed_since) }
  }

  claim if @is_faithful() {
    every sighting in @seen {
      if @is_sampled(sighting.key, sighting.period) {
        result.any(
          finding => finding.key == sighting.key
            and history.does_justice(finding, @seen, sighting.period, window)
        )
      }
    }
  }

  var findings = List<Finding<K>>()
  for key, trail in @trails {
    invariant findings.all_distinct(finding => finding.key)
    invariant every finding in findings { not _rest.has(finding.key) }
    invariant if @is_faithful() {
      every sighting in @seen {
        if @is_sampled(sighting.key, sighting.period) and not _rest.has(sighting.key) {
          findings.any(
            finding => finding.key == sighting.key
              and history.does_justice(finding, @seen, sighting.period, window)
          )
        }
      }
    }

    if @finding(key, trail, window, blinds) is some(finding) { findings.push(finding) }
  }

  findings
}

// Returns none if all the key's samples have expired or been forgotten.
fn Tracker.finding(self, key: K, trail: Trail, window: Periods, blinds: [Blind]) -> Finding<K>? {
  proved require @periods == window and @trails.get(key) == trail

  claim if result is some(finding) { finding.key == key and finding.guaranteed >= 1 }
  claim if @has_history and result is some(finding) { history.is_true(finding, @seen, window) }

  claim if @is_faithful() and result is some(finding) {
    @is_first_sample(key, finding.followed_since)
  }

  claim if @is_faithful() {
    every sighting in @seen {
      if sighting.key == key and @is_sampled(key, sighting.period) {
        result is some(finding) and history.does_justice(finding, @seen, sighting.period, window)
      }
    }
  }

  evidence = try trail.evidence(window, @forgotten_until.get(key))
  prove if @has_history {
    evidence.longest_absence
      == history.longest_absence(@seen, key, evidence.followed_since, window.last)
  } by {
    history.last_absence(@seen, key, evidence.followed_since, trail.last_seen, window.last)
  }

  Finding {
    key,
    guaranteed: evidence.periods,
    estimated_missed: estimate.missed_periods(evidence, window, blinds),
    followed_since: evidence.followed_since,
    last_seen: evidence.last_seen,
    longest_absence: evidence.longest_absence,
  }
}
