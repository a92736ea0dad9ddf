// Draws a window. It's told only how many panes are lit and how many aren't.
import /share/term_plan { Picture }
import ./arch
import ./geometry
import ./leading
import ./pictures

// The picture is drawn whole, and each unlit pane covers its part with dark glass. The picture
// shows faintly through that, so the class can see what they're working toward.
pub view StainedGlass(picture: Picture, lit: Int, unlit: Int, label: Str) {
  live count = lit + unlit
  live panes = leading.cut(@count).map(pane => geometry.polygon(pane.corners))
  live pieces = pictures.pieces_of(picture)

  <svg class="stained-glass" viewBox="-20 -28 440 628" role="img" aria-label={label}>
    <svg width={arch.width} height={arch.height}>
      for i, piece in @pieces key i {
        <path class="piece" d={piece.path} fill={piece.color.fill}/>
      }
      if @count == 0 { <path class="bare" d={arch.outline}/> }
      for i, pane in @panes key i {
        <path class="pane tint-{i * 7 % 5}" class.lit={i < lit} d={pane}/>
      }
    </svg>
    <path class="wall" d="M-20 -28H420V600H-20Z{arch.outline}"/>
    <path class="stone" transform="matrix(1.05 0 0 1.037 -10 -11.5)" d={arch.outline}/>
    <path class="frame" d={arch.outline}/>
  </svg>
}
