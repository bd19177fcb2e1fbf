import ./numbers { Trust }
import ./samples

fn points(text: Str, unit: Unit = :od, trust: Trust = 12.0) -> List<(F64, Int)> {
  scan = read(text, unit, trust)
  List.filled_by(scan.wavelengths.size, i => (scan.wavelengths[i], Int(scan.densities[i])))
}

fn density(value: Str, unit: Unit, trust: Trust = 12.0) -> Int {
  points("500,{value}\n501,{value}", unit: unit, trust: trust)[0].1
}

test "any separator and any line end will do, under any heading" {
  between = each(",", ";", "\t", "\t\t", "   ", " , ", ";\t")
  end = each("\n", "\r\n", "\r")
  heading = each("", "\u{feff}", "Scan 7{end}{end} nm{between}OD{end}# 300,1{end}")
  text = "{heading}  400{between}1{end} \t{end}4.005e2{between}+25E-1 {end}401.{between}.5"
  expect points(text) == [(400.0, 10_000), (400.5, 25_000), (401.0, 5000)]
}

test "a file may be in UTF-16" {
  var bytes = List<u8>()
  for unit in "\u{feff}400\t1\r\n402\t2\r\n".to_utf16() { bytes.put_le16(unit) }
  expect points(text_of(bytes)) == [(400.0, 10_000), (402.0, 20_000)]
}

test "wavelengths may fall, and go beyond the plot" {
  expect points("25000,1\n1100,2\n0.1,3") == [(0.1, 30_000), (1100.0, 20_000), (25_000.0, 10_000)]
  expect points("349,1\n350,2").size == 2
}

test "a density is rounded down in each unit" {
  expect density("92", :percent) == 362 and density("0.92", :fraction) == 362
  expect density("50", :percent) == 3010 and density("79.98", :percent) == 970
  expect density("0.03629", :od) == 362 and density("5.999999999999", :od) == 59_999
  expect density("1.000000000001e-4", :percent) == 59_999
  expect density("0.999999999999e-6", :fraction) == 60_000
}

test "a whole OD isn't lost to rounding, in any unit" {
  od = each(0..=12)
  expect density("1e{2 - od}", :percent) == od * 10_000
  expect density("1e-{od}", :fraction) == od * 10_000
}

test "every density with four decimals reads back exactly" {
  for wanted in 0..=120_000 {
    written = "{wanted / 10_000}.{(wanted % 10_000).zero_pad(4)}"
    expect Unit.od.density_of(written.to_float() else panic("it's a number"), 12.0) == wanted
  }
}

type Millionths = Int where 1 <= it <= 1_000_000

test "a share of the light is never read as darker than it is, or a step brighter" (
  share: Millionths,
) {
  found = density("{share}e-6", :fraction)
  expect density("{share}e-4", :percent) == found
  expect spectrum.percent_of(found) * 1.000_000_001 >= F64(share) / 10_000.0
  expect spectrum.percent_of(found + 1) < F64(share) / 10_000.0
}

test "noise counts as the trusted OD" {
  expect density(
    each("0", "-0", "-0.003", "-0.1", "1e-7", "1e-999"),
    each(:percent, :fraction),
    trust: 6.5,
  ) == 65_000
  expect density(each("3", "3.00004", "13", "1e308"), :od, trust: 3.0) == 30_000
  expect density("2.99996", :od, trust: 3.0) == 29_999
}

type Digits = Int where -120 <= it <= 120
type Line = Int where 1 <= it <= 5
type Exponent = Int where -3 <= it <= 2

// A reading may be off by a tenth of all the light, either way. Anything further out isn't one.
test "a file is taken only if each value could be a share of the light, wherever it stands" (
  digits: Digits,
  exponent: Exponent,
  line: Line,
) {
  (unit, shift) = each((Unit.percent, 0), (Unit.fraction, -2))
  lines = List.filled_by(5, i => {
    if i + 1 == line { "{400 + i},{digits}e{exponent + shift}" } else { "{400 + i},1" }
  })

  thousandths_of_a_percent = digits * 10.pow(exponent + 3)
  is_plausible = -10_000 <= thousandths_of_a_percent <= 110_000
  _ = points(lines.join("\n"), unit: unit) catch flaw {
    expect not is_plausible and flaw.reason().starts_with("Line {line} ")
    return
  }

  expect is_plausible
}

test "up to 110% counts as 100%, and more is refused" {
  (unit, most, over) = each(
    (Unit.percent, "110", "110.0001"),
    (Unit.fraction, "1.1", "1.100001"),
    (Unit.od, "-0.04139", "-0.0414"),
  )
  expect density(most, unit) == 0
  expect density(over, unit) fails Flaw.too_bright(1)
}

test "down to -10% is noise, and less is refused" {
  (unit, least, under) =
    each((Unit.percent, "-10", "-10.0001"), (Unit.fraction, "-0.1", "-0.100001"))
  expect density(least, unit, trust: 6.5) == 65_000
  expect density(each(under, "-500", "-1e308"), unit) fails Flaw.too_dark(1)
}

test "a line that isn't two numbers is refused" {
  line = each(
    "404;0,5",
    "404\t0,5",
    "404,0,5",
    "404,",
    "404,,0",
    "404",
    "404 0 0",
    "404,92%",
    "404,NaN",
    "404,inf",
    "404,1e",
    "404,1e999",
    "End of scan",
    "\"404\",\"0\"",
  )
  expect points("nm,OD\n\n402,0\n{line}\n406,0") fails Flaw.malformed(4)
}

test "a heading that begins with a digit is a malformed line" {
  expect points("2027-01-08 scan\n400,0\n402,0") fails Flaw.malformed(1)
}

test "the first bad line is the one that's named" {
  expect points("400,0\n400.0,0\nx") fails Flaw.repeated(2)
  expect points("400,0\n402,0\n400,0\nx") fails Flaw.out_of_order(3)
  expect points("404,0\n402,0\n403,0\n403,0") fails Flaw.out_of_order(3)
  expect points("400,0\n402,-1\nx") fails Flaw.too_bright(2)
  expect points("400,0\n402,-11\n404,111", unit: :percent) fails Flaw.too_dark(2)
  expect points(samples.drawer().text, unit: :fraction) fails Flaw.too_bright(103)
}

test "a file has from 2 to 10,000 points, with one on the plot" {
  expect points(each("", "nm,OD\n", "400,0\n")) fails Flaw.too_few_points
  expect points(each("0.4,50\n0.8,50", "349.9,1\n1100.1,1")) fails Flaw.off_the_plot
  lines = List.filled_by(10_001, i => "{i},0")
  expect points(lines[1..].join("\n")).size == 10_000
  expect points(lines.join("\n")) fails Flaw.too_many_points
}
