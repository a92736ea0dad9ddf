// The pictures that a teacher can choose from. Each is drawn over the whole of the arch.
import /share/term_plan { Picture }
import ./arch { heart }
import ./geometry { point }
import ./pieces { Color, Piece, disc, flower, ground, leaf, piece, rays, rings, star, water }

pub fn pieces_of(picture: Picture) -> List<Piece> {
  match picture {
    :dove => rays(24, [:azure, :sky, :cobalt, :sky]) + rainbow() + dove() + flood()
    :sunrise => rays(24, [:orange, :gold, :ruby, :rose]) + sun() + cross() + meadow()
    :tree => rays(24, [:sky, :cream, :azure, :cream]) + river_bank() + tree()
    :star => rays(24, [:cobalt, :indigo, :violet, :indigo]) + starlight() + bethlehem()
  }
}

fn rainbow() -> List<Piece> {
  rings([:ruby, :orange, :yellow, :green, :cobalt, :violet], point(200.0, 500.0), 196.0, 17.0)
    + [disc(:sky, point(200.0, 500.0), 94.0)]
}

fn dove() -> List<Piece> {
  [
    star(:orange, heart, 16, 160.0, 124.0),
    disc(:gold, heart, 128.0),
    disc(:yellow, heart, 110.0),
    piece(:cream, "M236 232C242 196 230 164 196 136C186 166 188 206 204 248Z"),
    piece(:green, "M292 222C304 244 306 270 298 300L302 301C310 270 308 243 296 220Z"),
    leaf(:green, point(301.0, 244.0), 0.3, 28.0),
    leaf(:lime, point(303.0, 256.0), 0.62, 28.0),
    leaf(:lime, point(305.0, 270.0), 0.36, 28.0),
    leaf(:green, point(300.0, 294.0), 0.55, 30.0),
    piece(:orange, "M280 214L302 225L278 232Z"),
    piece(
      :white,
      "M86 306C116 294 140 280 160 262C190 246 220 236 236 220C244 202 266 196 278 208"
        + "C284 214 284 224 279 234C276 276 244 310 192 314C170 316 152 328 130 354C122 334 108 318 86 306Z",
    ),
    piece(
      :white,
      "M220 256C220 216 192 174 112 150C110 168 116 180 128 190L117 194C122 210 132 218 145 224"
        + "L137 231C144 244 156 251 168 252L165 262C182 276 208 276 220 256Z",
    ),
    disc(:night, point(267.0, 216.0), 3.0),
  ]
}

fn flood() -> List<Piece> { water(474.0, [:teal, :azure, :cobalt, :indigo]) }

fn sun() -> List<Piece> {
  [star(:yellow, heart, 12, 178.0, 118.0)] + rings([:gold, :cream, :white], heart, 122.0, 30.0)
}

fn cross() -> List<Piece> {
  [
    ground(:violet, 420.0, 20.0, 1.5, 0.5),
    piece(:brown, "M178 122H222V228H304V272H222V480H178V272H96V228H178Z"),
    piece(:amber, "M191 135H209V241H291V259H209V480H191V259H109V241H191Z"),
  ]
}

fn meadow() -> List<Piece> {
  hills = [
    ground(:lime, 466.0, 18.0, 1.0, 0.25),
    ground(:green, 500.0, 16.0, 0.8, 0.7),
    ground(:pine, 540.0, 12.0, 1.2, 0.1),
  ]

  lilies = [point(52.0, 528.0), point(122.0, 548.0), point(282.0, 546.0), point(350.0, 522.0)]
  hills + lilies.flat_map(center => flower(:white, center, 26.0))
}

fn river_bank() -> List<Piece> {
  [ground(:lime, 420.0, 16.0, 1.2, 0.6), ground(:green, 460.0, 14.0, 0.9, 0.2)]
    + flower(:ruby, point(62.0, 480.0), 22.0)
    + flower(:violet, point(336.0, 478.0), 22.0)
    + water(514.0, [:sky, :azure, :cobalt])
}

fn tree() -> List<Piece> {
  trunk = "M146 494C178 470 184 420 182 330H218C216 420 222 470 254 494C220 484 180 484 146 494Z"
  fruit = List.filled_by(8, i => disc(:ruby, heart.toward((F64(i) + 0.5) / 8.0, 104.0), 12.0))
  [piece(:brown, trunk), disc(:pine, heart, 140.0)]
    + wreath(24, 104.0, [:green, :teal])
    + wreath(16, 56.0, [:lime, :green])
    + wreath(8, 8.0, [:yellow, :lime])
    + fruit
    + [disc(:orange, heart, 18.0)]
}

fn wreath(count: Int, radius: F64, colors: [Color]) -> List<Piece> {
  List.filled_by(count, i => {
    turn = F64(i) / F64(count)
    leaf(colors[i % colors.size], heart.toward(turn, radius), turn, 66.0)
  })
}

fn starlight() -> List<Piece> {
  small_stars = [-0.3, -0.2, -0.09, 0.0, 0.09, 0.2, 0.3].map(turn => {
    star(:cream, heart.toward(turn, arch.reach(turn) * 0.84), 5, 15.0, 6.5)
  })

  rings([:teal, :azure, :sky], heart, 132.0, 26.0) + small_stars + [
    piece(:cream, "M200 250L244 480H156Z"),
    star(:gold, heart, 8, 104.0, 44.0),
    star(:yellow, heart, 4, 160.0, 36.0),
    star(:white, heart, 8, 54.0, 24.0),
  ]
}

fn bethlehem() -> List<Piece> {
  [
    ground(:teal, 452.0, 16.0, 1.0, 0.75),
    piece(:rose, "M14 540V446H62V540Z"),
    piece(:gold, "M14 446A24 26 0 0 1 62 446Z"),
    piece(:amber, "M62 540V470H122V540Z"),
    piece(:orange, "M280 540V462H338V540Z"),
    piece(:ruby, "M284 462A25 24 0 0 1 334 462Z"),
    piece(:rose, "M338 540V436H386V540Z"),
    piece(
      :yellow,
      "M30 490V470A8 8 0 0 1 46 470V490ZM84 510V492A8 8 0 0 1 100 492V510Z"
        + "M301 504V486A8 8 0 0 1 317 486V504ZM354 480V460A8 8 0 0 1 370 460V480Z",
    ),
    piece(:amber, "M144 550V474L200 440L256 474V550Z"),
    piece(:brown, "M126 478L200 426L274 478L266 490L200 446L134 490Z"),
    piece(:yellow, "M166 550V506A34 34 0 0 1 234 506V550Z"),
    disc(:white, point(200.0, 510.0), 11.0),
    piece(:brown, "M178 514H222L212 532L220 550H180L188 532Z"),
    ground(:pine, 544.0, 7.0, 1.0, 0.75),
  ]
}
