import ./lookup { Unlisted }
import ./sample_parts { capacitor, chip, header, line, named }

test "joints are counted and priced by mount" {
  parts = named([capacitor, chip, header])
  expect line.work(parts, :surface)
    == Work { joints: 53, soldering: 0.37, sides: 2, has_top: true, has_bottom: true }
  expect line.work(parts, :through_hole)
    == Work { joints: 12, soldering: 0.36, sides: 1, has_top: false, has_bottom: true }
}

test "a side is set up only for the mounts that it has" {
  expect line.work(named([chip, header]), :surface).sides == 1
  expect line.work(named([chip]), :through_hole)
    == Work { joints: 0, soldering: 0, sides: 0, has_top: false, has_bottom: false }
}

test "the work on a part in an unknown package can't be counted" {
  parts = named([Part { ..chip, package: "BGA" }])
  expect line.work(parts, :through_hole) fails Unlisted { kind: :package, name: "BGA" }
}
