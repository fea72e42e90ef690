// The polygon's face, on which each piece takes on color once it's a triangle.
import ./geometry { corners_outline }
import ./polygon { Corner, Sides }
import ./slices { Triangle }

pub view Pieces(sides: Sides, triangles: [Triangle]) {
  corners: List<Corner> = List.filled_by(sides, corner => corner)
  rim = corners_outline(sides, corners)

  <polygon class="face" points={rim}/>
  for it in triangles key it.name() {
    // No two triangles have the same middle corner, so each gets a shade of its own.
    <polygon
      class="triangle"
      data-corners={it.name()}
      points={corners_outline(sides, [it.a, it.b, it.c])}
      style.--shade={F64(it.b - 1) / F64(sides - 3)}
    />
  }
  <polygon class="rim" points={rim}/>
}
