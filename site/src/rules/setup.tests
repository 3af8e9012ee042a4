test "the seat stays aboard when its car is uncoupled" {
  in_boxcar = opening.with_seat(70)
  expect in_boxcar.seated_unit().vehicle == :boxcar
  alone = in_boxcar.with_train(Train {})
  expect alone.seat == 40 and alone.seated_unit().vehicle == :engine
}

expect opening.with_seat(-5).seat == 0
