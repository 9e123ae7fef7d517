test "a picture is its header, and then three bytes for each pixel" {
  pixels: List<Colour> = [
    Colour { red: 'a', green: 'b', blue: 'c' },
    Colour { red: '\n', green: ' ', blue: '#' },
  ]

  expect encode(Image { width: 2, height: 1, pixels }) == "P6\n2 1\n255\nabc\n #".bytes
  expect encode(Image { width: 1, height: 2, pixels }) == "P6\n1 2\n255\nabc\n #".bytes
}
