import ./helpers/samples { drill, elbow, move_by, rover, shoulder }

test "a width that was harmless isn't taken for granted once the arm has been through a gap" {
  arm = rover()
  var ranges: List<Range> = [Range { low: 400, high: 798 }, Range.at(0), Range.at(0)]
  var lookout = Lookout.new(arm, blockages: [])
  for move in [move_by(shoulder, 101), move_by(elbow, 400), move_by(drill, 1)] {
    expect lookout.safe_stride(ranges, move, stride: 25) == 25
    ranges[move.joint] = ranges[move.joint].shifted(move.motion.offset())
  }

  expect lookout.safe_stride(ranges, move_by(shoulder, 100), stride: 25) is none
}
