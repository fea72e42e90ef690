// The polygon's face, on which each piece takes on color once it's a triangle.
import ./board { Board }
import ./layout { corners_outline }
import ./polygon { Corner }
import ./slices { triangles }

pub view Pieces(board: Board) {
  corners: List<Corner> = List.filled_by(board.sides, corner => corner)
  rim = corners_outline(board.sides, corners)

  <polygon class="face" points={rim}/>
  for it in triangles(board) key it.name() {
    // No two triangles have the same middle corner, so each gets a shade of its own.
    <polygon
      class="triangle"
      data-corners={it.name()}
      points={corners_outline(board.sides, [it.a, it.b, it.c])}
      style.--shade={F64(it.b - 1) / F64(board.sides - 3)}
    />
  }
  <polygon class="rim" points={rim}/>
}
