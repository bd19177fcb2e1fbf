// Ready-made requests to start from.
import ./bands { Band }
import ./filters { Mount }
import ./numbers { Edge, Od, Percent }
import ./request { Request }

pub table Example | label: Str           | story: Str {
  diamond         | "Diamond sensor"     | "See a diamond's faint red glow, and shut out the green laser that excites it, along with that laser's infrared leak."
  microscope      | "Microscope"         | "Image a green fluorescent protein under bright blue light."
  raman           | "Raman probe"        | "Collect scattered light from just beside a 785 nm laser line."
  nebula          | "Nebula camera"      | "Photograph glowing hydrogen through the glare of a city sky."
  sodium          | "Tilted sodium line" | "Tilt a filter until its window slides onto sodium's yellow line."
  lidar           | "Lidar receiver"     | "Catch a 905 nm echo in full daylight."
}

pub fn Example.request(self) -> Request {
  match self {
    :diamond => Request {
      bands: [pass(650, 735, 80), block(527, 537, 6.0), block(1058, 1070, 4.0)],
    }
    :microscope => Request { bands: [pass(508, 542, 75), block(450, 480, 4.0)] }
    :raman => Request { bands: [pass(810, 1000, 85), block(783, 787, 9.0)] }
    :nebula => Request {
      bands: [pass(655, 657, 70), block(450, 630, 4.0), block(685, 900, 4.0)],
      mount: Mount { diameter: :large, depth: 5.0 },
    }
    :sodium => Request {
      bands: [pass(587, 591, 90), block(520, 560, 5.0), block(620, 700, 5.0)],
      tilt: 22,
    }
    :lidar => Request {
      bands: [pass(895, 915, 85), block(600, 820, 4.0), block(980, 1100, 4.0)],
      mount: Mount { diameter: :small, depth: 7.0 },
    }
  }
}

fn pass(from: Edge, to: Edge, percent: Percent) -> Band {
  Band { from, to, demand: :pass(percent) }
}

fn block(from: Edge, to: Edge, od: Od) -> Band { Band { from, to, demand: :block(od) } }
