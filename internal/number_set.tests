type Step = add(u8) | remove(u8) | take_lowest

test "a NumberSet agrees with a Set" (steps: List<Step>, from: u8) {
  var numbers = NumberSet.new(), model = Set<Size>()
  for step in steps {
    match step {
      :add(number) => {
        numbers.add(number)
        model.add(number)
      }
      :remove(number) => {
        numbers.remove(number)
        _ = model.swap_remove(number)
      }
      :take_lowest => {
        expect numbers.lowest() == model.keys().min()
        if numbers.lowest() is some(number) {
          numbers.remove(number)
          _ = model.swap_remove(number)
        }
      }
    }

    expect numbers.size == model.size and model.all(number => numbers.has(number))
    expect numbers.first_from(from) == model.keys().filter(number => number >= from).min()
  }
}
