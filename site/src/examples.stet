// Animals that are already drawn. They're ordinary drawings, and get no help in finding their
// parts.
import ./drawing { Color, Dot, Drawing, Ink, Stroke, Tip }
import ./geometry { Point, point }

pub table Example | label: Str {
  anteater        | "Anteater"
  giraffe         | "Giraffe"
  elephant        | "Elephant"
  dinosaur        | "Dinosaur"
  cat             | "Cat"
}

pub fn Example.drawing(self) -> Drawing {
  match self {
    :anteater => anteater()
    :giraffe => giraffe()
    :elephant => elephant()
    :dinosaur => dinosaur()
    :cat => cat()
  }
}

fn anteater() -> Drawing {
  strokes: List<Stroke> = [
    pen("""
      193,73 183,63 171,54 160,49 157,42 152,41 150,47 141,46 128,41 110,38 92,38 77,42 67,47 53,41
      37,42 21,50 10,64 6,81 14,77 17,88 25,80 30,89 37,79 44,85 49,74 56,74 63,64 67,69 67,81 68,94
      67,103 72,106 81,105 79,99 79,90 83,81 87,82 88,92 88,103 93,106 101,105 99,98 99,88 102,81
      108,80 112,83 112,93 112,103 117,106 125,105 123,98 123,87 126,81 130,83 133,93 134,103
      140,106 148,105 145,97 143,85 143,75 149,70 159,70 169,69 179,72 189,78 193,73
      """),
    stroke(:brush, :white, "150,68 140,60 126,54 111,49 96,46 108,56 122,68 136,78 142,80"),
    stroke(:brush, :ink, "148,71 138,63 125,57 112,52 102,49 112,56 124,65 136,73 143,76"),
    stroke(:brush, :ink, "146,73 135,67 124,60 114,55"),
    stroke(:brush, :ink, "113,95 122,95"),
    stroke(:brush, :ink, "135,95 143,94"),
    stroke(:brush, :ink, "192,72 189,76"),
    stroke(:crayon, :brown, "55,50 49,57 47,66"),
    stroke(:crayon, :brown, "43,49 36,59 34,71"),
    stroke(:crayon, :brown, "30,53 23,62 21,73"),
    stroke(:eye, :ink, "163,58"),
  ]
  Drawing { strokes, head: Dot { x: 1580, y: 600 }, coat: :sand }
}

fn giraffe() -> Drawing {
  spots = [
    "75,67 79,66", "89,64 92,66", "103,64 105,67", "73,77 74,76", "85,75 88,76", "98,75 100,74",
    "112,72 113,74", "114,59 116,58", "120,47 121,46", "124,35",
  ]
  outline: List<Stroke> = [
    pen("""
      153,26 147,19 139,13 137,11 138,5 135,4 133,10 130,11 123,7 120,9 125,15 123,23 117,38 109,52
      101,58 86,59 73,60 66,64 58,69 53,80 54,87 58,84 60,75 65,71 66,80 68,90 67,105 67,118 73,119
      74,106 76,93 78,86 81,87 82,102 82,118 88,119 89,103 90,87 96,86 101,87 101,103 101,118 107,119
      108,103 110,88 113,88 114,103 115,118 121,119 121,102 121,86 123,73 125,59 129,42 133,29 140,29
      148,32 153,30 153,26
      """),
  ]
  markings: List<Stroke> = [
    stroke(:brush, :brown, "66,117 122,117"),
    stroke(:brush, :brown, "55,85 55,81"),
    stroke(:crayon, :ink, "149,28 146,28 143,26"),
    stroke(:eye, :ink, "137,19"),
  ]
  Drawing {
    strokes: outline + spots.map(spot => stroke(:brush, :orange, spot)) + markings,
    head: Dot { x: 1340, y: 210 },
    coat: :yellow,
  }
}

fn elephant() -> Drawing {
  strokes: List<Stroke> = [
    pen("""
      62,28 80,27 98,30 115,33 132,32 148,37 157,48 165,54 170,68 167,74 163,69 162,60 159,58 159,72
      157,88 158,108 151,111 143,109 142,97 140,88 136,89 135,108 128,111 121,109 120,91 112,90
      105,90 104,108 97,111 90,109 89,92 85,92 84,108 77,111 69,109 69,90 68,72 60,68 52,64 47,66
      44,78 39,91 31,97 23,93 21,86 26,85 29,89 33,85 35,72 34,56 37,42 47,31 62,28
      """),
    stroke(:brush, :pink, "68,42 74,44 74,52 69,55 69,47"),
    pen("61,38 70,34 80,39 81,52 73,63 64,60 61,53"),
    stroke(:brush, :red, "104,30 104,58 128,58 128,30"),
    stroke(:brush, :yellow, "110,30 110,52 122,52 122,30"),
    stroke(:brush, :red, "116,30 116,46"),
    stroke(:crayon, :ink, "48,58 52,60 56,58"),
    stroke(:eye, :ink, "48,47"),
  ]
  Drawing { strokes, head: Dot { x: 530, y: 480 }, coat: :gray }
}

fn dinosaur() -> Drawing {
  stripes = ["74,60 76,73", "88,54 89,70", "102,53 101,70", "116,56 113,70", "60,69 62,77"]
  outline: List<Stroke> = [
    pen("""
      183,30 178,21 167,15 156,16 150,24 147,38 141,52 131,59 117,56 102,53 88,54 74,60 60,70 44,77
      28,77 13,70 20,82 36,89 54,89 68,89 72,97 72,109 78,112 87,111 87,100 91,95 102,96 112,95
      115,100 115,109 121,112 130,111 130,99 134,89 146,77 156,60 161,43 165,36 174,37 182,35 183,30
      """),
  ]
  markings: List<Stroke> = [
    stroke(:brush, :yellow, "160,42 154,60 144,76 131,88 112,93 92,93"),
    stroke(:crayon, :ink, "179,31 174,32 169,30"),
    stroke(:eye, :ink, "165,23"),
  ]
  Drawing {
    strokes: outline + stripes.map(stripe => stroke(:brush, :purple, stripe)) + markings,
    head: Dot { x: 1620, y: 260 },
    coat: :green,
  }
}

fn cat() -> Drawing {
  strokes: List<Stroke> = [
    pen("123,57 108,52 88,51 68,53 56,62 55,75 66,85 88,88 112,86 126,78 129,65"),
    pen("139,34 128,38 123,49 128,62 140,66 152,61 157,49 152,38 141,34"),
    pen("127,39 127,24 137,34"),
    pen("144,34 154,24 154,40"),
    pen("66,85 63,98 63,111 68,111"),
    pen("79,88 79,100 79,111 84,111"),
    pen("104,87 104,100 104,111 109,111"),
    pen("117,84 120,98 121,111 126,111"),
    pen("56,63 44,56 39,43 42,31"),
    stroke(:brush, :brown, "72,52 73,66"),
    stroke(:brush, :brown, "86,51 86,69"),
    stroke(:brush, :brown, "100,51 99,66"),
    stroke(:crayon, :ink, "135,56 138,58 141,55 144,58 147,56"),
    stroke(:crayon, :ink, "152,53 164,51"),
    stroke(:crayon, :ink, "151,57 162,59"),
    stroke(:eye, :ink, "134,47"),
    stroke(:eye, :ink, "147,47"),
  ]
  Drawing { strokes, head: Dot { x: 1400, y: 500 }, coat: :orange }
}

fn pen(through: Str) -> Stroke { stroke(:pen, :ink, through) }

// A smooth line through points such as "12,30 15,34", which are in tens of units.
fn stroke(tip: Tip, color: Color, through: Str) -> Stroke {
  guides = through.words().list().map(pair => read_point(pair) else panic("{pair} isn't a point"))
  var smooth = Stroke { ink: Ink { tip, color }, dots: [Dot.near(guides[0])] }
  for i in 1..guides.size {
    (before, after) = (guides[max(i - 2, 0)], guides[min(i + 1, guides.size - 1)])
    for piece in 1..=6 {
      smooth.extend_to(on_curve(before, guides[i - 1], guides[i], after, F64(piece) / 6.0))
    }
  }

  smooth
}

fn read_point(pair: Str) -> Point? {
  (x, some(y)) = pair.cut(',') else return none
  point(try x.to_float(), try y.to_float()) * 10.0
}

// The Catmull-Rom curve from `b` to `c`.
fn on_curve(a: Point, b: Point, c: Point, d: Point, t: F64) -> Point {
  bend = a * 2.0 - b * 5.0 + c * 4.0 - d
  twist = (b - c) * 3.0 + d - a
  b + (c - a + (bend + twist * t) * t) * (t / 2.0)
}
