// Sets of nights. A block may run for centuries, so a set is kept as runs and not night by night.
import ./stays { Day, Stay, stay_between }

pub spec fn covers(stays: [Stay], night: Int) -> Bool {
  any stay in stays { stay.has(night) }
}

// The runs are in order, with a free night between each two.
pub type Nights { pub readonly runs: List<Stay> }
  claim every i in 0..@runs.size {
    every j in 0..i { @runs[j].check_out < @runs[i].check_in }
  }

pub spec fn Nights.has(self, night: Int) -> Bool { covers(@runs, night) }

pub fn Nights.of(stays: [Stay]) -> Nights {
  claim every night: Int { result.has(night) == covers(stays, night) }

  by_date = stays.sorted_by(stay => stay.check_in)
  var runs = List<Stay>()
  for at, stay in by_date {
    invariant every night: Int { covers(runs, night) == covers(by_date[..at], night) }
    invariant every run in runs {
      every i in at..by_date.size { run.check_in <= by_date[i].check_in }
    }

    if runs.last() is some(last) and stay.check_in <= last.check_out {
      check_out = max(last.check_out, stay.check_out)
      runs[runs.size - 1] = Stay { check_in: last.check_in, check_out }
    } else {
      runs.push(stay)
    }
  }

  Nights { runs }
}

// Returns the position of the first run that has `day` or a later night.
fn Nights.first_run_from(self, day: Day) -> Int {
  claim 0 <= result <= @runs.size
  claim every i in 0..@runs.size { (i < result) == (@runs[i].check_out <= day) }

  @runs.partition_point(run => run.check_out <= day)
}

// Returns the parts of `stay` that aren't in the set.
pub fn Nights.outside(self, stay: Stay) -> List<Stay> {
  claim every night: Int {
    covers(result, night) == (stay.has(night) and not @has(night))
  }

  var parts = List<Stay>(), next: Day = stay.check_in
  for at in @first_run_from(stay.check_in)..@runs.size {
    invariant stay.check_in <= next
    invariant every i in 0..at { @runs[i].check_out <= next }
    invariant every night: Int {
      covers(parts, night) == (stay.has(night) and night < next and not @has(night))
    }

    run = @runs[at]
    if run.check_in >= stay.check_out { break }
    if next < run.check_in { parts.push(Stay { check_in: next, check_out: run.check_in }) }
    next = max(next, run.check_out)
  }

  if next < stay.check_out {
    parts.push(Stay { check_in: next, check_out: stay.check_out })
  }

  parts
}

// Returns the parts of `stay` that are in the set.
pub fn Nights.inside(self, stay: Stay) -> List<Stay> {
  claim every night: Int { covers(result, night) == (stay.has(night) and @has(night)) }

  Nights.of(@outside(stay)).outside(stay)
}

pub fn Nights.without(self, other: Nights) -> Nights {
  claim every night: Int { result.has(night) == (@has(night) and not other.has(night)) }

  var parts = List<Stay>()
  for at, run in @runs {
    invariant every night: Int {
      covers(parts, night) == (covers(@runs[..at], night) and not other.has(night))
    }

    parts.append(other.outside(run))
  }

  Nights.of(parts)
}

pub fn Nights.overlaps(self, stay: Stay) -> Bool {
  claim result == any night: Int { @has(night) and stay.has(night) }

  first = @first_run_from(stay.check_in)
  first < @runs.size and @runs[first].overlaps(stay)
}

// Whether the set has all of the stay's nights from `today` on.
pub fn Nights.has_rest_of(self, stay: Stay, today: Day) -> Bool {
  claim result == every night: Int {
    if night >= today and stay.has(night) { @has(night) }
  }

  (first, end) = stay.nights_from(today)
  @has_all_between(first, end)
}

// Whether the set has every night from `first` until `end`. There may be none.
pub fn Nights.has_all_between(self, first: Day, end: Day) -> Bool {
  claim result == every night: Int {
    if first <= night < end { @has(night) }
  }

  if first >= end { return true }
  at = @first_run_from(first)
  prove @has(first) == (at < @runs.size and @runs[at].check_in <= first)
  prove at == @runs.size or not @has(@runs[at].check_out)

  at < @runs.size and @runs[at].check_in <= first and end <= @runs[at].check_out
}

// Whether the set has any of the stay's nights from `today` on.
pub fn Nights.has_any_of(self, stay: Stay, today: Day) -> Bool {
  claim result == any night: Int { night >= today and stay.has(night) and @has(night) }

  stay_between(max(stay.check_in, today), stay.check_out) is some(rest) and @overlaps(rest)
}
