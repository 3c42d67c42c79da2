// Writes a picture in the BMP format, which any viewer can open.

import oldtv { Rgb, picture_height, picture_width }

const header_size = 54

// Each row is written twice, which gives the picture its proper shape.
pub fn encode(pixel_at: fn(Int, Int) -> Rgb) -> List<u8> {
  height = 2 * picture_height
  var file = copy "BM".bytes
  for field in [
    header_size + 3 * picture_width * height,
    0,
    header_size,
    40,
    picture_width,
    height,
  ] {
    file.put_le32(u32(field))
  }

  // There's one plane of 24 bits, and the other fields may be zero.
  file.put_le16(1)
  file.put_le16(24)
  file.grow_to(header_size, 0)

  for y in reverse 0..height {
    for x in 0..picture_width {
      color = pixel_at(x, y / 2)
      file.extend([color.blue, color.green, color.red])
    }
  }

  file
}
