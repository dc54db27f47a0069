test "a stroke fattens to the peak, and then runs dry" {
  var dough = Dough.flat().fed(11), history: List<Dough> = [Dough.flat()]
  for _ in 0..9 {
    dough = dough.fermented(4)
    history.push(dough)
  }

  expect stroke(history) == "⠄⠄▄▅▆▇▇█⠻⠳⠳⠖⠖⠢⠢⠤⠤⠄⠄⠄"
}

test "each turn is fat or dry by how the dough was on that turn" (history: List<Dough>) {
  marks = stroke(history).char_list()
  expect marks.size == 2 * history.size
  for at, character in marks {
    dough = history[at / 2]
    is_lively = dough.food > 0 or (dough.height > 0 and not dough.has_sagged)
    expect "▃▄▅▆▇█".char_list().has(character) == is_lively
  }
}
