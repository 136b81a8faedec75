import levels { Band, InvalidNumber, OutOfRange, Width }

test "the standard bands have their usual names" {
  octaves = Band.series(:octave, 16.0, 16_000.0).map(band => "{band.nominal()}")
  expect octaves.join(" ") == "16 31.5 63 125 250 500 1000 2000 4000 8000 16000"
  thirds = Band.series(:third_octave, 0.8, 12.5).map(band => "{band.nominal()}")
  expect thirds.join(" ") == "0.8 1 1.25 1.6 2 2.5 3.15 4 5 6.3 8 10 12.5"
  expect "{Band.standard(:third_octave, 1250.0)}" == "1250 Hz 1/3 octave"
  expect "{Band.standard(:twelfth_octave, 1010.0)}" == "1030 Hz 1/12 octave"
  expect "{Band(0.0, 2.5)}" == "0 to 2.5 Hz"
}

test "the standard bands have their usual edges and centers" {
  octave = Band.standard(:octave, 1000.0)
  expect octave.low.is_near(707.946, 1e-3) and octave.high.is_near(1412.538, 1e-3)
  third = Band.standard(:third_octave, 31.5)
  expect third.low.is_near(28.184, 1e-3) and third.high.is_near(35.481, 1e-3)
  expect third.center().is_near(31.623, 1e-3)
  expect Band(0.0, 10.0).center() == 5.0
  expect Band(10.0, 40.0).center() == 25.0 and Band(10.0, 40.0).nominal() == 25.0
}

test "narrower bands fill an octave exactly" {
  octave = Band.standard(:octave, each(0.001, 31.5, 1000.0, 2.4e9))
  width = each(Width.all)
  parts = Band.series(width, octave.low, octave.high.nextafter(0.0))
  expect parts.size * width.steps == 24
  expect parts[0].low == octave.low and parts[parts.size - 1].high == octave.high
  for i in 1..parts.size { expect parts[i - 1].high == parts[i].low }
}

test "a standard band holds the frequency that it was asked for" (width: Width, hertz: F64) {
  band = Band.standard(width, hertz) catch _ {
    expect not (1e-320 < hertz < 1e307)
    return
  }

  expect band.low <= hertz < band.high
  expect band.nominal() > 0.0
}

test "a frequency that no band can have is refused" {
  bad = each(-1.0, F64.nan(), F64.infinity())
  expect Band.standard(:octave, bad) fails InvalidNumber { .. }
  expect Band(bad, 10.0) fails InvalidNumber { .. }
  expect Band(10.0, bad) fails InvalidNumber { .. }
  expect Band(10.0, 10.0) fails InvalidNumber { .. }
  expect Band.standard(:octave, 0.0) fails InvalidNumber { .. }
  expect Band.series(:octave, 1000.0, each(63.0, 999.0)) fails InvalidNumber { .. }
  expect Band.standard(:octave, F64.max_value()) fails OutOfRange {}
}
