import system { FakeLog, FakeStdout }

test "the demo prints its tour" {
  var stdout = FakeStdout.new()
  code = with Console = edit stdout, Log = FakeLog.new() { main() }
  expect code == 0
  expect stdout.out.utf8_lossy().trim_end() == """
    Two fans at 60.00 dB SPL
      unrelated:      63.01 dB SPL
      in phase:       66.02 dB SPL
      opposite phase: silence
    A radio link that sends 20.00 dBm
      received:       -75.75 dBm
      across 50 ohms: 31.24 dBµV
      over the noise: 25.25 dB
      plus a fan:     a level in dB SPL can't be used as one in dBm
    A pump, without its background
      125 Hz octave:  48.05 to 48.56 dB SPL, A-weighted
      250 Hz octave:  65.56 dB SPL, A-weighted
      500 Hz octave:  63.83 dB SPL, A-weighted
      total:          67.83 to 67.84 dB SPL, A-weighted
    A worker's day of 10 hours
      equivalent:     88.39 dB SPL, A-weighted
      exposure:       89.35 dB SPL, A-weighted
    A site's day-evening-night level, with the meter off for an hour
      as it is:       the log has no entry from 43200000 to 46800000 ms
      gap skipped:    59.59 dB SPL, A-weighted
      with a pump:    61.02 dB SPL, A-weighted
    """
}
