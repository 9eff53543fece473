fn Sums.check(self, numbers: [Int]) {
  for index in 0..=numbers.size { expect @before(index) == numbers[..index].sum() }
  for index, number in numbers {
    for rest in 0..number { expect @search(numbers[..index].sum() + rest) == index }
  }
}

// These are small so that many are zero, and every target can be tried.
type Small = Int where 0 <= it <= 3
type Step = push(Small) | set(u8, Small)

test "the sums agree with a plain list" (steps: List<Step>) {
  var sums = Sums.new(), numbers = List.filled_by(each(0, 63), index => index % 3)
  for number in numbers { sums.push(number) }
  for step in steps {
    match step {
      :push(number) => {
        sums.push(number)
        numbers.push(number)
      }
      :set(pick, number) => if not numbers.is_empty() {
        index = Int(pick) % numbers.size
        sums.add(index, number - numbers[index])
        numbers[index] = number
      }
    }
  }

  sums.check(numbers)
}

test "the whole sum can be the largest Int" {
  var sums = Sums.new()
  for number in [0, Int.max_value() - 1, 0, 1, 0] { sums.push(number) }
  expect sums.before(5) == Int.max_value() and sums.between(2, 5) == 1
  expect sums.search(Int.max_value() - 2) == 1
  expect sums.search(Int.max_value() - 1) == 3
}
