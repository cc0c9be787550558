// Tells a drawing's bends from the corners that are just drawn along its edges, by the rule in
// README.md.
//
// A slight bend can look straight between two corners that crowd it. So corners are passed over one
// at a time, each is judged between those that are left, and none goes before a neighbor that's
// less likely to be a bend.
import ./drawings { distance_to_edge, float_error }
import ./geometry { Edge }
import ./positions { Position, is_whole, to_point }

// The indexes of the corners where the drawing changes direction, in order around it.
pub fn find_bends(drawn: [Position]) -> List<Size> {
  var ring = Ring(drawn), waiting = List.filled_by(drawn.size, i => i)
  while waiting.pop() is some(index) {
    if not ring.can_pass_over(index) { continue }
    Corner { previous, next, .. } = ring.corners[index]
    ring.pass_over(index, drawn)

    // Its two neighbors have just been judged again, so they need another look. So do the two
    // beyond them, which may have been waiting for one of those to go first.
    waiting.extend([ring.corners[previous].previous, ring.corners[next].next, previous, next])
  }

  List.filled_by(drawn.size, i => Size(i)).filter(i => not ring.corners[i].is_passed_over)
}

// A drawing's corners, by their indexes in it. Those that haven't been passed over are linked to
// one another, in order around it.
type Ring { corners: List<Corner> }

// `on_edge` is none if it's a bend between `previous` and `next`.
data Corner { previous: Size, next: Size, on_edge: OnEdge?, is_passed_over: Bool = false }

fn Ring.new(drawn: [Position]) -> Ring {
  Ring {
    corners: List.filled_by(drawn.size, i => {
      (previous, next) = ((i - 1).floor_mod(drawn.size), (i + 1) % drawn.size)
      Corner { previous, next, on_edge: judge(drawn[i], drawn[previous], drawn[next]) }
    }),
  }
}

fn Ring.can_pass_over(self, index: Size) -> Bool {
  corner = @corners[index]
  if corner.is_passed_over { return false }
  own = corner.on_edge else return false
  not [corner.previous, corner.next].any(i => {
    @corners[i].on_edge is some(other) and other.goes_before(own)
  })
}

// Links the corner's two neighbors to each other, and judges them again.
fn Ring.pass_over(edit self, index: Size, drawn: [Position]) {
  Corner { previous, next, .. } = @corners[index]
  @corners[index].is_passed_over = true
  @corners[previous].next = next
  @corners[next].previous = previous
  for i in [previous, next] {
    edit corner = @corners[i]
    corner.on_edge = judge(drawn[i], drawn[corner.previous], drawn[corner.next])
  }
}

// A corner that counts as being on the edge between its neighbors. `offset` is how many meters it's
// off that edge.
data OnEdge { is_whole: Bool, offset: F64 }

// Of two neighbors, one that's between millimeters goes first, or else the straighter.
fn OnEdge.goes_before(self, other: OnEdge) -> Bool {
  if @is_whole == other.is_whole { @offset < other.offset } else { other.is_whole }
}

// This is none if the corner is a bend between these two. Whole millimeters settle that exactly.
fn judge(corner: Position, from: Position, to: Position) -> OnEdge? {
  offset = distance_to_edge(corner, from, to)
  if offset > float_error { return none }
  if not [corner, from, to].all(is_whole) { return OnEdge { is_whole: is_whole(corner), offset } }

  edge = Edge { start: to_point(from), end: to_point(to) }
  if edge.has(to_point(corner)) { OnEdge { is_whole: true, offset: 0.0 } } else { none }
}
