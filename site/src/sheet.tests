fn corners_for(count: Int) -> List<(Int, Int)> {
  sheet_for(count).frames.map(frame => (Int(frame.left), Int(frame.top)))
}

expect corners_for(4) == [(0, 0), (1240, 0), (0, 840), (1240, 840)]
expect corners_for(5) == [(0, 0), (1240, 0), (2480, 0), (0, 840), (1240, 840)]
