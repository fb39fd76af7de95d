expect [0, 35, -1, -180].map(tilt)
  == ["straight uphill", "35° right", "1° left", "straight downhill"]

expect wind(Point(3.0, 4.0)) == "5 m/s up and right"
expect wind(Point(-2.0, 0.1)) == "2 m/s to the left"
expect wind(Point(-3.0, -4.0)) == "5 m/s down and left"
