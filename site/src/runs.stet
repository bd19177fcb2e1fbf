// The first and last number of each unbroken run in a rising list.
pub fn runs_of(numbers: [Int]) -> List<(Int, Int)> {
  var found = List<(Int, Int)>()
  for number in numbers {
    if found.last() is some((_, last)) and last == number - 1 {
      found[found.size - 1].1 = number
    } else {
      found.push((number, number))
    }
  }

  found
}
