// Why a viewer reads back the sizes that the header was written with.
part of ppm

proof fn header_reads_back(file: [u8], width: Size, height: Size) {
  require file.starts_with(header_bytes(width, height))
  require file.size - header_bytes(width, height).size == 3 * width * height

  claim keeps_its_promise(file, width, height)

  number_reads_back_at(file, 3, width)
  number_reads_back_at(file, 4 + decimal(width).size, height)
}
