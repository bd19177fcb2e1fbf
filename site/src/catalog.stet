// The filters on offer. All of them are made up.
import ./filters { Diameter, Filter }
import ./numbers { Depth }
import ./optics { Design, Make, Shape }

// A product line. Its thickness and price are those of a 25 mm filter.
table Line    | letter: Str | make: Make | od: F64 | thickness: Depth | price: Int {
  steep_edge  | "U"         | :steep     | 6.0     | 3.5              | 790
  hard_edge   | "H"         | :hard      | 5.0     | 3.5              | 165
  soft_edge   | "S"         | :soft      | 4.0     | 2.0              | 85
  thick_glass | "G"         | :glass     | 5.0     | 3.0              | 35
  thin_glass  | "G"         | :glass     | 3.0     | 2.0              | 45
  hard_band   | "H"         | :hard      | 6.0     | 3.5              | 310
  soft_band   | "S"         | :soft      | 4.0     | 5.0              | 110
  hard_notch  | "H"         | :hard      | 6.0     | 3.5              | 560
  soft_notch  | "S"         | :soft      | 4.0     | 2.5              | 290
}

pub fn all() -> List<Filter> {
  standard = longpasses() + shortpasses() + bandpasses() + notches() + neutrals()
  standard + other_sizes(:small) + other_sizes(:large)
}

// Each soft edge filter is listed with the wavelength at which it leaks.
fn longpasses() -> List<Filter> {
  steep = [495, 540, 642, 795]
  hard = [450, 500, 550, 600, 635, 700, 800, 850, 950]
  soft = [(500, 446), (600, 533), (700, 634), (850, 786)]
  glass = [420, 515, 570, 610, 665, 780, 850]
  steep.map(edge => product(:steep_edge, :longpass(edge)))
    + hard.map(edge => product(:hard_edge, :longpass(edge)))
    + soft.map(((edge, leak)) => product(:soft_edge, :longpass(edge), leak: leak))
    + glass.map(edge => product(:thick_glass, :longpass(edge)))
}

fn shortpasses() -> List<Filter> {
  hard = [500, 600, 700, 775, 850, 950]
  soft = [(550, 660), (650, 808), (800, 1062)]
  glass = [700, 790]
  hard.map(edge => product(:hard_edge, :shortpass(edge)))
    + soft.map(((edge, leak)) => product(:soft_edge, :shortpass(edge), leak: leak))
    + glass.map(edge => product(:thin_glass, :shortpass(edge)))
}

fn bandpasses() -> List<Filter> {
  hard = [
    (405, 10), (450, 50), (488, 10), (525, 50), (532, 4), (600, 14), (620, 60), (656, 4),
    (690, 104), (700, 40), (738, 14), (785, 4), (850, 40), (905, 30), (1064, 10),
  ]
  soft = [(470, 40), (530, 60), (590, 20), (656, 12), (700, 120), (910, 50)]
  glass = [(470, 230), (525, 90)]
  bandpasses_of(:hard_band, hard)
    + bandpasses_of(:soft_band, soft)
    + bandpasses_of(:thin_glass, glass)
}

fn bandpasses_of(line: Line, windows: [(Int, Int)]) -> List<Filter> {
  windows.map(((center, width)) => product(line, :bandpass(center, width)))
}

fn notches() -> List<Filter> {
  [488, 532, 633, 785, 1064].map(center => product(:hard_notch, :notch(center, center / 26)))
    + [532, 808].map(center => product(:soft_notch, :notch(center, center / 18)))
}

fn neutrals() -> List<Filter> {
  [1, 2, 3].map(od => Filter {
    code: "ND{od}-G25",
    source: :catalog(Design { shape: :neutral, make: :glass, od: F64(od) }),
    diameter: :standard,
    thickness: 1.5,
    price: 25,
  })
}

// Only the best sellers come in the other diameters.
fn other_sizes(diameter: Diameter) -> List<Filter> {
  best_sellers: List<(Line, Shape)> = [
    (:hard_edge, :longpass(500)), (:hard_edge, :longpass(600)), (:hard_edge, :longpass(850)),
    (:thick_glass, :longpass(610)), (:thick_glass, :longpass(780)),
    (:hard_edge, :shortpass(600)), (:hard_edge, :shortpass(775)), (:hard_edge, :shortpass(950)),
    (:hard_band, :bandpass(525, 50)), (:hard_band, :bandpass(656, 4)),
    (:hard_band, :bandpass(690, 104)), (:soft_band, :bandpass(656, 12)),
    (:hard_notch, :notch(532, 20)),
  ]
  best_sellers.map(((line, shape)) => product(line, shape, diameter: diameter))
}

fn product(line: Line, shape: Shape, leak: Int? = none, diameter: Diameter = :standard) -> Filter {
  Filter {
    code: "{shape_code(shape)}-{line.letter}{size_code(diameter)}",
    source: :catalog(Design { shape, make: line.make, od: line.od, leak }),
    diameter,
    thickness: line.thickness,
    price: line.price * price_percent(diameter) / 100,
  }
}

fn shape_code(shape: Shape) -> Text {
  match shape {
    :longpass(edge) => "LP{edge}"
    :shortpass(edge) => "SP{edge}"
    :bandpass(center, _) => "BP{center}"
    :notch(center, _) => "NF{center}"
    :neutral => "ND"
  }
}

table size_code(diameter: Diameter) -> Int {
  :small    => 12
  :standard => 25
  :large    => 50
}

table price_percent(diameter: Diameter) -> Int {
  :small    => 60
  :standard => 100
  :large    => 240
}

test "no two filters share a code" {
  expect Set.of(all().map(filter => filter.code)).size == all().size
}

// The claims about tilts assume that working out a curve doesn't panic, so this tries every one.
test "no filter gives out more light than it's given, at any tilt" {
  set_time_limit(120s)
  for item in filters.tilt_all(all(), each(0..=45)) {
    for wavelength in 350..=1100 { expect item.curve.least_at(wavelength) > 0 }
  }
}
