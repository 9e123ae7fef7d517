// Writes pictures as binary PPM (P6).
part proofs/ppm

pub data Colour { red: u8, green: u8, blue: u8 }

// The pixels are in rows, from the top left.
pub data Image { width: Size, height: Size, pixels: List<Colour> }
  where pixels.size == width * height

fn header(width: Size, height: Size) -> Text { "P6\n{width} {height}\n255\n" }

const digits = ascii_set("0123456789")

// Reads the header as a viewer would, and says whether it gives these sizes and three bytes follow
// it for each pixel.
pub spec fn keeps_its_promise(file: [u8], width: Int, height: Int) -> Bool {
  if not appears_at(file, "P6\n", 0) { return false }
  width_end = file.skip(3, digits)
  if not appears_at(file, " ", width_end) { return false }
  height_end = file.skip(width_end + 1, digits)
  appears_at(file, "\n255\n", height_end)
    and value_of_digits(file[3..width_end], 10) == width
    and value_of_digits(file[width_end + 1..height_end], 10) == height
    and file.size - (height_end + 5) == 3 * width * height
}

spec fn header_bytes(width: Int, height: Int) -> [u8] {
  "P6\n" + decimal(width) + " " + decimal(height) + "\n255\n"
}

pub fn encode(image: Image) -> List<u8> uses nothing {
  spec head = header_bytes(image.width, image.height)
  claim result.starts_with(head)
  claim result.size - head.size == 3 * image.width * image.height
  claim keeps_its_promise(result, image.width, image.height) by {
    header_reads_back(result, image.width, image.height)
  }

  claim every at, pixel in image.pixels {
    result[head.size + 3 * at] == pixel.red
      and result[head.size + 3 * at + 1] == pixel.green
      and result[head.size + 3 * at + 2] == pixel.blue
  }

  var bytes = header(image.width, image.height).into_bytes()
  bytes.reserve(3 * image.pixels.size)
  for pixel in image.pixels {
    bytes.push(pixel.red)
    bytes.push(pixel.green)
    bytes.push(pixel.blue)
  }

  bytes
}
