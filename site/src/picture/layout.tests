import ../coast/generator { generate }

test "no two tracks overlap at any terrace, and all lie between the cistern and the street" {
  town = generate(each(1, 4, 10, 13, 16, 17, 19)).start
  layout = Layout(town)
  for i, line in town.lines {
    reach = track_width(line) / 2.0
    expect first_track <= layout.tracks[i] - reach and layout.tracks[i] + reach <= layout.street
    for j, other in town.lines[..i] {
      if line.top < other.bottom or other.top < line.bottom { continue }
      expect (layout.tracks[i] - layout.tracks[j]).abs() >= reach + track_width(other) / 2.0
    }
  }
}
