import ./catalog
import ./search

fn answers(example: Example) -> List<Text> {
  asked = example.request()
  stock = filters.tilt_all(catalog.all(), asked.tilt)
  singles = search.singles(stock, asked.bands, asked.mount).map(i => stock[i].filter.code)
  pairs = search.pairs(stock, asked.bands, asked.mount)
  singles + pairs.map(((i, j)) => "{stock[i].filter.code} + {stock[j].filter.code}")
}

// A slow model of the search. It multiplies shares of light, where the search adds densities.
fn modeled_answers(example: Example) -> List<Text> {
  asked = example.request()
  stock = filters.tilt_all(catalog.all(), asked.tilt)
  var singles = List<Text>(), pairs = List<Text>()
  for i, first in stock {
    if would_do([first], asked) { singles.push(first.filter.code) }
    for second in stock[i..] {
      if not would_do([first, second], asked) { continue }
      if would_do([first], asked) or would_do([second], asked) { continue }
      pairs.push("{first.filter.code} + {second.filter.code}")
    }
  }

  singles + pairs
}

fn would_do(stack: [filters.Tilted], asked: Request) -> Bool {
  if stack.any(item => item.filter.diameter != asked.mount.diameter) { return false }
  if stack.sum(item => item.filter.thickness.units) > asked.mount.depth.units { return false }
  for band in asked.bands {
    for wavelength in band.from..=band.to {
      var share = 1.0
      for item in stack {
        share *= 10.0.pow(F64(-item.curve.at(wavelength)) / 10_000.0)
      }

      is_met = match band.demand {
        :pass(percent) => share * 100.0 >= F64(percent)
        :block(od) => share <= 10.0.pow(F64(-od.units) / 10.0)
      }

      if not is_met { return false }
    }
  }

  true
}

test "every example has answers, and they're the model's" {
  set_time_limit(120s)
  for example in Example.all {
    expect not answers(example).is_empty()
    expect answers(example) == modeled_answers(example)
  }
}
