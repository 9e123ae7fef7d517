// Writes pictures as binary PPM (P6).

pub data Colour { red: u8, green: u8, blue: u8 }

// The pixels are in rows, from the top left.
pub data Image { width: Size, height: Size, pixels: List<Colour> }
  where pixels.size == width * height

fn header(width: Size, height: Size) -> Text { "P6\n{width} {height}\n255\n" }

pub fn encode(image: Image) -> List<u8> uses nothing {
  spec head = header(image.width, image.height).bytes
  claim result.starts_with(head)
  claim result.size - head.size == 3 * image.width * image.height
  claim every at, pixel in image.pixels {
    result[head.size + 3 * at] == pixel.red
      and result[head.size + 3 * at + 1] == pixel.green
      and result[head.size + 3 * at + 2] == pixel.blue
  }

  var bytes = header(image.width, image.height).into_bytes()
  bytes.reserve(3 * image.pixels.size)
  for pixel in image.pixels {
    bytes.push(pixel.red)
    bytes.push(pixel.green)
    bytes.push(pixel.blue)
  }

  bytes
}
