import ./stock
import ./train { Train, max_cars }

expect volume(40, 40) == 1.0
expect volume(40, 8) == 0.5 and volume(40, 72) == 0.5
expect volume(0, 224) == 0.125 and volume(296, 8) == 0.1
expect pan(100, 36) == -0.5 and pan(100, 100) == 0.0 and pan(100, 164) == 0.5

test "the longest train is within earshot" {
  for car in stock.cars {
    expect Train { cars: List.filled(max_cars, car) }.length() <= earshot_feet
  }
}
