// Adding one log to another, and removing one from another.

part of level_log

// Combines this source with an unrelated one, a moment at a time, in this log's reference. Their
// times have to count from the same midnight. `gaps` says what to do with time that only one of
// them has, and time that neither has stays a gap.
pub fn LevelLog.plus_independent(self, other: LevelLog, gaps: TimeGaps = :refused) -> LevelLog
    fails DifferentTimes | Incompatible | OutOfRange {
  claim (fails Incompatible) == not @reference.is_compatible(other.reference)
  claim if gaps is :refused and not @has_same_times(other) { fails }
  claim if fails DifferentTimes(_) { gaps is :refused and not @has_same_times(other) }
  claim if fails OutOfRange(_) {
    any time: Int {
      @is_in_sum(other, time, gaps)
        and not (@level_at(time).plus_independent(other.level_at(time)) succeeds)
    }
  }

  claim if succeeds {
    result.is_cut_from_both(self, other) and every time: Int {
      covers(result.stretches, time) == @is_in_sum(other, time, gaps)
    }
  }

  claim if succeeds {
    every stretch in result.stretches {
      every time in stretch.interval.start..stretch.interval.end {
        identical(
          result.as_level(stretch.magnitude),
          @level_at(time).plus_independent(other.level_at(time)),
        )
      }
    }
  }

  // No bound is hidden by a sum, unless the caller skipped its time.
  claim if succeeds {
    every time: Int {
      if (gaps is not :skipped or covers(result.stretches, time))
          and (@level_at(time).is_upper_bound() or other.level_at(time).is_upper_bound()) {
        result.level_at(time).is_upper_bound()
      }
    }
  }

  kept: KeptTime = match gaps {
    :refused => :same_in_both
    :skipped => :in_both
    :silent => :in_either
  }

  @combined(other, kept, (own, theirs) => power_sum([own, theirs]))
}

// Does what `Level.minus_background` does at each moment, so just some entries may become bounds.
// The two logs' times are treated as in `plus_independent`, except that only the background is ever
// taken for silence. So the result has no time that this total lacks.
pub fn LevelLog.minus_background(
  self,
  background: LevelLog,
  margin: Margin = default_margin,
  gaps: TimeGaps = :refused,
) -> LevelLog fails DifferentTimes | Incompatible | OutOfRange {
  claim (fails Incompatible) == not @reference.is_compatible(background.reference)
  claim if gaps is :refused and not @has_same_times(background) { fails }
  claim if fails DifferentTimes(_) { gaps is :refused and not @has_same_times(background) }
  claim if fails OutOfRange(_) {
    any time: Int {
      @is_in_difference(background, time, gaps)
        and not (@level_at(time).minus_background(background.level_at(time), margin) succeeds)
    }
  }

  claim if succeeds {
    result.is_cut_from_both(self, background) and every time: Int {
      covers(result.stretches, time) == @is_in_difference(background, time, gaps)
    }
  }

  claim if succeeds {
    every stretch in result.stretches {
      every time in stretch.interval.start..stretch.interval.end {
        identical(
          result.as_level(stretch.magnitude),
          @level_at(time).minus_background(background.level_at(time), margin),
        )
      }
    }
  }

  // Time that the total lacks never gets a level, not even silence.
  claim if succeeds {
    every time: Int {
      if covers(result.stretches, time) { covers(@stretches, time) }
    }
  }

  // No background, however high, makes a source that was heard pass for silence.
  claim if succeeds {
    every stretch in result.stretches {
      if stretch.magnitude is :silence { @level_at(stretch.interval.start).is_silent() }
    }
  }

  kept: KeptTime = match gaps {
    :refused => :same_in_both
    :skipped => :in_both
    :silent => :in_first
  }

  @combined(background, kept, (total, noise) => subtract(total, noise, margin))
}

// The time that a combined log has. A log that lacks some of that time is taken for silence then.
type KeptTime =
  // Any time that's in just one of the logs is refused.
  | same_in_both
  | in_both
  | in_either
  | in_first

// Cuts time wherever an entry of either log starts or ends, and combines their values in each piece
// that's kept.
fn LevelLog.combined(
  self,
  other: LevelLog,
  kept: KeptTime,
  combine: pure fn(Magnitude, Magnitude) -> Magnitude fails OutOfRange,
) -> LevelLog fails DifferentTimes | Incompatible | OutOfRange {
  claim (fails Incompatible) == not @reference.is_compatible(other.reference)
  claim if kept is :same_in_both and not @has_same_times(other) { fails }
  claim if fails DifferentTimes(_) { kept is :same_in_both and not @has_same_times(other) }
  claim if fails OutOfRange(_) {
    any time: Int {
      @should_keep(other, time, kept)
        and not (other.level_at(time).magnitude_in(@reference) returns second
          and combine(@magnitude_at(time), second) succeeds)
    }
  }

  claim if succeeds {
    result.is_cut_from_both(self, other) and every time: Int {
      covers(result.stretches, time) == @should_keep(other, time, kept)
    }
  }

  claim if succeeds {
    every stretch in result.stretches {
      every time in stretch.interval.start..stretch.interval.end {
        other.level_at(time).magnitude_in(@reference) returns second
          and combine(@magnitude_at(time), second) returns expected
          and identical(stretch.magnitude, expected)
      }
    }
  }

  offset = other.reference.offset_to(@reference)
  var stretches = List<Stretch>(), reached = 0
  loop {
    // All the time before `reached` is done.
    decreases all_time.end - reached
    invariant reached == 0
      or reached == all_time.end
      or @is_cut_at(reached)
      or other.is_cut_at(reached)
    invariant are_apart(stretches) and stretches.all(stretch => stretch.interval.end <= reached)
    invariant every time: Int {
      covers(stretches, time) == (time < reached and @should_keep(other, time, kept))
    }

    invariant if kept is :same_in_both {
      every time in 0..reached { covers(@stretches, time) == covers(other.stretches, time) }
    }

    invariant stretches.all(stretch => @is_piece(other, stretch.interval))

    (own, own_cut) = @steady_from(reached)
    (theirs, their_cut) = other.steady_from(reached)
    piece = all_time.clipped(reached, min(own_cut, their_cut)) else break
    reached = piece.end
    match (own, theirs, kept) {
      // A gap that's left out is crossed in one step, however many entries the other log has in it.
      (none, _, :in_both | :in_first) => reached = own_cut
      (_, none, :in_both) => reached = their_cut
      (none, none, _) => {}
      (none, _, :same_in_both) => fail DifferentTimes { interval: other.extended(piece, own_cut) }
      (_, none, :same_in_both) => fail DifferentTimes { interval: @extended(piece, their_cut) }
      (some(_), some(_), _) | (none, _, :in_either) | (_, none, :in_either | :in_first) => {
        magnitude = combine(own else :silence, (theirs else :silence).shifted(offset))
        stretches.push(Stretch { interval: piece, magnitude })
      }
    }
  }

  LevelLog { reference: @reference, stretches }
}

// Returns the value at a time, or none in a gap, and the next time that an entry starts or ends. If
// none does, that's the last time of all.
fn LevelLog.steady_from(self, time: Int) -> (Magnitude?, Int) {
  claim result.1 <= all_time.end and if time < all_time.end { time < result.1 }
  claim @is_cut_at(result.1) or (result.0 is none and result.1 == all_time.end)
  claim every later in time + 1..result.1 { not @is_cut_at(later) }
  claim every later in time..result.1 {
    covers(@stretches, later) == (result.0 is not none)
      and identical(@magnitude_at(later), result.0 else :silence)
  }

  at = @stretches.partition_point(stretch => stretch.interval.end <= time)
  next = @stretches.get(at) else return (none, all_time.end)
  if time < next.interval.start {
    (none, next.interval.start)
  } else {
    (next.magnitude, next.interval.end)
  }
}

// Extends a piece of an entry through the entries that follow with no gap, but not beyond `limit`.
fn LevelLog.extended(self, piece: Interval, limit: Int) -> Interval {
  var whole = piece
  for stretch in @stretches {
    if stretch.interval.start > whole.end { break }
    if stretch.interval.clipped(whole.end, limit) is some(more) { whole = whole.through(more) }
  }

  whole
}

// Adding in either order gives the same times. This is only here for its proof, which needs the
// logs' private fields.
internal fn add_in_either_order(
  first: LevelLog,
  second: LevelLog,
  gaps: TimeGaps,
) -> (LevelLog, LevelLog) {
  claim if succeeds {
    every one in result.0.stretches {
      result.1.stretches.any(other => other.interval == one.interval)
    }
  }

  (first.plus_independent(second, gaps), second.plus_independent(first, gaps))
}

// Returns the value of the entry that has a time, or silence if none does.
spec fn LevelLog.magnitude_at(self, time: Int) -> Magnitude {
  entry = @stretches.first_where(stretch => stretch.interval.holds(time)) else return :silence
  entry.magnitude
}

spec fn LevelLog.level_at(self, time: Int) -> Level { @as_level(@magnitude_at(time)) }

spec fn LevelLog.is_cut_at(self, time: Int) -> Bool {
  any entry in @stretches { entry.interval.start == time or entry.interval.end == time }
}

spec fn LevelLog.has_same_times(self, other: LevelLog) -> Bool {
  every time: Int { covers(@stretches, time) == covers(other.stretches, time) }
}

spec fn LevelLog.is_in_sum(self, other: LevelLog, time: Int, gaps: TimeGaps) -> Bool {
  if gaps is :silent {
    covers(@stretches, time) or covers(other.stretches, time)
  } else {
    covers(@stretches, time) and covers(other.stretches, time)
  }
}

spec fn LevelLog.is_in_difference(self, background: LevelLog, time: Int, gaps: TimeGaps) -> Bool {
  covers(@stretches, time) and (gaps is :silent or covers(background.stretches, time))
}

spec fn LevelLog.should_keep(self, other: LevelLog, time: Int, kept: KeptTime) -> Bool {
  match kept {
    :same_in_both | :in_both => covers(@stretches, time) and covers(other.stretches, time)
    :in_either => covers(@stretches, time) or covers(other.stretches, time)
    :in_first => covers(@stretches, time)
  }
}

// Whether an interval runs from one cut in either log to the very next.
spec fn LevelLog.is_piece(self, other: LevelLog, piece: Interval) -> Bool {
  (@is_cut_at(piece.start) or other.is_cut_at(piece.start))
    and (@is_cut_at(piece.end) or other.is_cut_at(piece.end))
    and every time in piece.start + 1..piece.end {
      not @is_cut_at(time) and not other.is_cut_at(time)
    }
}

// Whether this log is in the first one's reference, and each of its entries is a piece of the two.
spec fn LevelLog.is_cut_from_both(self, first: LevelLog, second: LevelLog) -> Bool {
  identical(@reference, first.reference)
    and @stretches.all(stretch => first.is_piece(second, stretch.interval))
}
