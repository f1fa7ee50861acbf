import ./pieces { Piece, Point, normal_of }

// A slow model that uses no outlines. It clips the line from the lamp to the wall by each face.
pub fn blocks(piece: Piece, lamp: Point, on_wall: Point) -> Bool {
  var enters = 0.0, leaves = 1.0
  for face in piece.faces() {
    normal = normal_of(face)
    outside_by = normal.dot(lamp - face[0])
    rate = normal.dot(on_wall - lamp)
    if rate < 0.0 {
      enters = max(enters, -outside_by / rate)
    } else if rate > 0.0 {
      leaves = min(leaves, -outside_by / rate)
    } else if outside_by > 0.0 {
      return false
    }
  }

  enters <= leaves
}
