import ./catalog
import ./model
import ./search

fn answers(example: Example) -> List<Text> {
  asked = example.request()
  stock = filters.tilt_all(catalog.all(), asked.tilt)
  singles = search.singles(stock, asked.bands, asked.mount).map(i => stock[i].filter.code)
  pairs = search.pairs(stock, asked.bands, asked.mount)
  singles + pairs.map(((i, j)) => "{stock[i].filter.code} + {stock[j].filter.code}")
}

fn modeled_answers(example: Example) -> List<Text> {
  asked = example.request()
  model.finalists(model.stock_at(asked.tilt), asked).map(stack => model.code_of(stack))
}

test "every example has answers, and they're the model's" {
  set_time_limit(120s)
  for example in Example.all {
    expect not answers(example).is_empty()
    expect answers(example) == modeled_answers(example)
  }
}
