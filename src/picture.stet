// Pictures, with three bytes for each pixel: red, green and blue.

pub data Picture { width: Size, height: Size, bytes: List<u8> }
  where bytes.size == 3 * width * height
