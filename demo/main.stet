// Lays a gable, a garden wall, a floor and a roof. It prints them as one SVG picture, and logs how
// many units each one needs.

import courses { Job, Piece, Point, Rect, Unit }
import markup
import random { Rng }

// The origin is where the job's (0, 0) goes in the picture. All measures are in millimetres.
data Scene { name: Text, job: Job, origin: Point, hue: Int, saturation: Int, lightness: Int }

fn gable() -> Job {
  Job {
    outline: polygon([(0, 0), (4200, 0), (4200, 1800), (2100, 3060), (0, 1800)]),
    openings: [
      Rect { left: 600, bottom: 0, right: 1400, top: 1640 },
      Rect { left: 2230, bottom: 710, right: 3500, top: 1530 },
    ],
    row_height: 65,
    joint: 10,
    pattern: courses.flemish_bond(215, 102),
    min_stagger: 40,
    min_cut: 50,
  }
}

fn garden_wall() -> Job {
  Job {
    outline: polygon([(0, 0), (4200, 0), (4200, 1700), (2600, 2870), (0, 2870)]),
    openings: [Rect { left: 800, bottom: 0, right: 1800, top: 2080 }],
    row_height: 145,
    joint: 15,
    pattern: :mix([Unit { length: 180 }, Unit { length: 290, weight: 2 }, Unit { length: 460 }]),
    min_stagger: 70,
    min_cut: 120,
  }
}

fn floor() -> Job {
  Job {
    outline: polygon([(0, 0), (4200, 0), (4200, 1900), (2900, 1900), (2900, 3000), (0, 3000)]),
    openings: [
      Rect { left: 0, bottom: 1050, right: 500, top: 2030 },
      Rect { left: 3400, bottom: 320, right: 3700, top: 385 },
    ],
    row_height: 135,
    joint: 5,
    pattern: :mix([Unit { length: 1200 }]),
    min_stagger: 250,
    min_cut: 200,
  }
}

fn roof() -> Job {
  Job {
    outline: polygon([(0, 0), (4200, 0), (3100, 3000), (1100, 3000)]),
    openings: [Rect { left: 1700, bottom: 1150, right: 2500, top: 2100 }],
    row_height: 180,
    joint: 8,
    pattern: :mix([100, 140, 190, 250].map(length => Unit { length })),
    min_stagger: 38,
    min_cut: 75,
  }
}

fn polygon(corners: [(Int, Int)]) -> List<Point> { corners.map(((x, y)) => Point { x, y }) }

fn draw(scene: Scene, edit rng: Rng) -> Html {
  layout = courses.lay(scene.job, edit rng)
  for count in layout.counts() {
    Log.line("{scene.name}: {count.whole} whole and {count.cut} cut, of {count.unit} mm")
  }

  pieces = layout.pieces().map(piece => draw_piece(piece, scene, edit rng))
  "<g transform='translate({scene.origin.x} {scene.origin.y}) scale(1 -1)'>\n{pieces}</g>\n"
}

// A piece's faces share one path, so that no seam shows between them.
fn draw_piece(piece: Piece, scene: Scene, edit rng: Rng) -> Html {
  shape = piece.faces.map(face => "{path(face.corners())}Z").join("")
  color = "hsl({scene.hue + rng.below(8)},{scene.saturation}%,{scene.lightness + rng.below(14)}%)"
  marks = piece.marks.map(mark => path([mark.from, mark.to])).join("")
  cuts: Html = if piece.is_cut() {
    "<path d='{marks}' stroke='white' stroke-width='8'/>"
  } else {
    ""
  }

  "<path d='{shape}' fill='{color}'/>{cuts}\n"
}

fn path(points: [Point]) -> Text { "M" + points.map(point => "{point.x},{point.y}").join(" ") }

fn main() {
  scenes = [
    Scene {
      name: "gable",
      job: gable(),
      origin: Point { x: 200, y: 3260 },
      hue: 10,
      saturation: 52,
      lightness: 42,
    },
    Scene {
      name: "wall",
      job: garden_wall(),
      origin: Point { x: 4700, y: 3260 },
      hue: 38,
      saturation: 18,
      lightness: 55,
    },
    Scene {
      name: "floor",
      job: floor(),
      origin: Point { x: 200, y: 6560 },
      hue: 28,
      saturation: 50,
      lightness: 48,
    },
    Scene {
      name: "roof",
      job: roof(),
      origin: Point { x: 4700, y: 6560 },
      hue: 205,
      saturation: 16,
      lightness: 40,
    },
  ]

  var rng = random.new(2027)
  groups = scenes.map(scene => draw(scene, edit rng))
  picture: Html = """
    <svg xmlns="http://www.w3.org/2000/svg" viewBox="0 0 9100 6760">
    <rect width="9100" height="6760" fill="#222"/>
    {groups}</svg>
    """
  Console.print(picture.text())
}
