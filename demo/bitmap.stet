// Encodes a picture as a BMP file, for the demos in color.
import stereogram { Grid }

pub data Color { red: u8, green: u8, blue: u8 }

pub fn bmp(picture: Grid<Color>) -> List<u8> {
  header_size = 54
  var file = copy "BM".bytes
  for field in [header_size + 4 * picture.width * picture.height(), 0, header_size, 40] {
    file.put_le32(u32(field))
  }

  file.put_le32(u32(picture.width))
  file.put_le32(u32(picture.height()))
  file.put_le16(1)   // Planes.
  file.put_le16(32)  // Bits in a pixel.
  file.grow_to(header_size, 0)
  for row in reverse picture.rows {
    for color in row { file.extend([color.blue, color.green, color.red, 0]) }
  }

  file
}
