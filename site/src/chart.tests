import ./square { square }

const bend = Chart("""
  ##########
  ###v<<<###
  <<<<##^<<<
  ....##....
  ##########
  #########.
  """)

test "the current follows the bend, and leaves still water alone" {
  expect bend.downstream_of(square("g3")) == square("g2")
  expect bend.downstream_of(square("g2")) == square("f2")
  expect bend.downstream_of(square("d2")) == square("d3")
  expect bend.downstream_of(square("d4")) is none
}

test "there is bank above and below the chart, and more river past its ends" {
  expect bend.is_water(square("j6")) and not bend.is_water(square("i6"))
  expect bend.at(square("j6").shifted(0, 1)) == :bank
  expect bend.at(square("j6").shifted(1, 0)) == :beyond
  expect not bend.is_water(square("a3").shifted(-1, 0))
}
