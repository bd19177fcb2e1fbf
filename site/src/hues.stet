// What each wavelength looks like. Light that can't be seen gets a muted stand-in.
import ./bands { Band }
import ./spectrum { Wavelength }

pub data Color { red: Int, green: Int, blue: Int }

const stops: List<(Int, List<Int>)> = [
  (350, [110, 96, 150]), (400, [140, 70, 235]), (450, [60, 90, 255]), (490, [0, 205, 235]),
  (530, [50, 225, 70]), (580, [250, 225, 30]), (610, [255, 135, 20]), (650, [255, 50, 40]),
  (700, [235, 40, 50]), (780, [165, 65, 80]), (1100, [150, 120, 125]),
]

pub fn color_at(wavelength: Wavelength) -> Color {
  next = max(1, stops.partition_point(stop => stop.0 < wavelength))
  ((from, low), (to, high)) = (stops[next - 1], stops[next])
  mixed = List.filled_by(3, i => low[i] + (high[i] - low[i]) * (wavelength - from) / (to - from))
  Color { red: mixed[0], green: mixed[1], blue: mixed[2] }
}

pub fn color_of(band: Band) -> Color { color_at((band.first_tested() + band.last_tested()) / 2) }

expect color_at(350) == Color { red: 110, green: 96, blue: 150 }
expect color_at(555) == Color { red: 150, green: 225, blue: 50 }
expect color_at(1100) == Color { red: 150, green: 120, blue: 125 }
