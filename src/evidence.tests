import ./boards
import ./bus { Write }
import ./content { Sample }
import ./sim/mystery { random_image }

fn sampled(byte: u8) -> Content { :sampled([Sample { offset: 0, byte }]) }

fn at_reset(region: Region, take content: Content) -> Sighting {
  Sighting { probe: Probe {}, region, content }
}

test "an answer outside the ROM leaves only boards with an open save there" {
  var evidence = Evidence()
  evidence.record(at_reset(:x4000, sampled(1)))
  expect evidence.remaining
    == catalog.filter(scheme => scheme.save?.at == :x4000 and scheme.save?.gate == :always_open)
}

test "a window that changes gives the register away, but one that doesn't settles nothing" {
  probe = Probe { writes: [Write { address: 0x2000, value: 1 }] }
  var evidence = Evidence()
  evidence.record(at_reset(:x8000, sampled(1)))
  var unchanged = copy evidence
  unchanged.record(Sighting { probe, region: :x8000, content: sampled(1) })
  expect unchanged.remaining == catalog

  evidence.record(Sighting { probe, region: :x8000, content: sampled(2) })
  expect evidence.remaining == catalog.filter(
    scheme => scheme.register?.at == :x2000 and scheme.register?.source == :data_pins
  )
}

test "nothing fits a region that changes by itself" {
  var evidence = Evidence()
  evidence.record(at_reset(:xe000, sampled(1)))
  evidence.record(at_reset(:xe000, sampled(2)))
  expect evidence.remaining == []
}

test "an image needs every page in full" {
  image = random_image(boards.plain)
  var evidence = Evidence()
  evidence.record(at_reset(:x8000, :whole(image.banks[0])))
  evidence.record(at_reset(:xe000, sampled(image.banks[1][0])))
  expect evidence.image(boards.plain) is none
  evidence.record(at_reset(:xe000, :whole(image.banks[1])))
  expect evidence.image(boards.plain) == image
}
