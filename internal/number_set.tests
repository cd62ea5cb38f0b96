type Step = add(u8) | remove(u8) | take_lowest | take_highest

test "a NumberSet agrees with a Set" (steps: List<Step>, from: u8) {
  var numbers = NumberSet.new(), model = Set<Size>()
  for step in steps {
    match step {
      :add(number) => {
        numbers.add(number)
        model.add(number)
      }
      :remove(number) => {
        numbers.remove(number)
        _ = model.swap_remove(number)
      }
      :take_lowest => {
        expect numbers.lowest() == model.keys().min()
        if numbers.lowest() is some(number) {
          numbers.remove(number)
          _ = model.swap_remove(number)
        }
      }
      :take_highest => {
        expect numbers.highest() == model.keys().max()
        if numbers.highest() is some(number) {
          numbers.remove(number)
          _ = model.swap_remove(number)
        }
      }
    }

    expect numbers.size == model.size and model.all(number => numbers.has(number))
    expect numbers.first_from(from) == model.keys().filter(number => number >= from).min()
  }
}

test "the highest number is found across a gap of any size" {
  low = each(0, 1, 1023, 1024)
  for gap in 1..3100 {
    var numbers = NumberSet.new()
    for number in [0, low, low + gap] { numbers.add(number) }
    numbers.remove(low + gap)
    expect numbers.highest() == low
  }
}
