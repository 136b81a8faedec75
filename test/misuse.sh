#!/bin/sh
# Checks that a caller's program doesn't compile if it mixes up levels and gains, or gets round a
# reference or an upper bound. Each misuse has to be refused on its own line and for its own reason,
# so that a slip in this script can't pass for a refusal.
set -eu

mkdir -p tmp
program=tmp/misuse.stet
trap 'rm -f "$program"' EXIT
status=0

# Checks a program that has the given statement on line 9.
check() {
  cat > "$program" <<END
import levels { Band, Gain, Interval, Level, LevelLog, Reference, Spectrum, dba, dbm, spl }

fn main() {
  var level = Level(60.0, spl), bound = Level.at_most(60.0, spl), reference = dba
  var spectrum = Spectrum([Band(1.0, 2.0)], [60.0], dba)
  gain: Gain = 3
  Console.print("{level} {bound} {reference} {spectrum.total()} {gain} {dbm}")
  // The statement that's being tried:
  $1
}
END
  stet check "$program" 2>&1
}

accepted() {
  if ! output=$(check "$1"); then
    printf 'This should compile: %s\n%s\n' "$1" "$output"
    status=1
  fi
}

refused() {
  if output=$(check "$2") || ! echo "$output" | grep -q "^$program:9:[0-9]*: error: $1:"; then
    printf 'This should be refused with %s: %s\n%s\n' "$1" "$2" "$output"
    status=1
  fi
}

accepted '_ = level.apply(gain + gain).plus_independent(bound)'
accepted '_ = spectrum.apply(level.gain_over(level)).filtered(_ => gain)'
accepted '_ = level.minus_background(bound, margin: 6).relative_to(Reference(:amplitude, 1.0, "Pa"))'

# A level isn't a gain, and nor is its number.
refused type-mismatch '_ = level.apply(level)'
refused type-mismatch '_ = level.apply(level.decibels())'
refused type-mismatch '_ = level.minus_background(bound, margin: level)'
refused type-mismatch '_ = spectrum.apply(level)'
refused type-mismatch '_ = spectrum.filtered(_ => level)'
refused type-mismatch '_ = spectrum.weighted("mine", _ => level)'
refused no-conversion '_ = Gain(level)'

# A gain isn't a level.
refused type-mismatch '_ = Level(gain, spl)'
refused type-mismatch '_ = level.plus_independent(gain)'
refused type-mismatch '_ = level.plus_coherent(gain, 0.0)'
refused type-mismatch '_ = level.minus_background(gain)'
refused type-mismatch '_ = level.is_above(gain)'

# An operator wouldn't say which kind of addition is meant, or check the references.
refused no-operator '_ = level + level'
refused no-operator '_ = level - level'
refused no-operator '_ = level + gain'
refused no-operator '_ = gain + level'
refused no-operator '_ = level * 2'
refused no-operator '_ = spectrum + spectrum'
refused not-comparable '_ = level < bound'

# Only the package can change what a number is relative to, or take the mark off a bound.
refused private-field 'level.reference = dbm'
refused private-field '_ = Level { ..level, reference: dbm }'
refused private-field 'spectrum.reference = spl'
refused private-field 'spectrum.bands = [Band(3.0, 4.0)]'
refused private-field 'reference.weighting = none'
refused private-field 'reference.quantity = :power'
refused private-field 'reference.size = 1.0'
refused private-field 'reference.unit = "W"'
refused private-field '_ = bound.magnitude'
refused private-field '_ = spectrum.magnitudes'
refused private-field 'var log = LevelLog([], dba); log.reference = spl'
refused private-field '_ = LevelLog([], dba).stretches'
refused private-field '_ = Interval { start: 5, end: 5 }'

exit $status
