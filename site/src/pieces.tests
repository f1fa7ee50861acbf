test "every face looks away from the middle of its piece" (x: i8, y: i8, z: i8) {
  from = vec3(0.5, 0.5, 0.5)
  to = vec3(F64(x), F64(y), F64(z))
  board = Piece.board(:oak, from, to, square_to((to - from).normalize_or_zero()), (3.0, 2.0))
  for piece in [board, Piece.round(:can, :tin, from, to, (2.0, 5.0))] {
    expect piece.faces().all(face => normal_of(face).dot(face[0] - piece.center()) > 0.0)
  }
}
