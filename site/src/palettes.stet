// The colors that the thermal camera can give to its shades.
import shading { Rgb, saturate, srgb }

// Each palette's colors are evenly spaced from the coolest shade to the warmest.
pub table Palette | label: Str | hex_colors: [u32; 8] {
  iron            | "Iron"     | [0x06051c, 0x24106a, 0x6a0f96, 0xb81f86, 0xe8483c, 0xf98e09, 0xfdd037, 0xfffbe0]
  rainbow         | "Rainbow"  | [0x140b3c, 0x2340c8, 0x17a5ee, 0x25dd9a, 0xb5ef38, 0xfba723, 0xe3301a, 0xffe9e6]
  gray            | "Gray"     | [0x050505, 0x282828, 0x4c4c4c, 0x707070, 0x949494, 0xb8b8b8, 0xdcdcdc, 0xffffff]
}

// These are sRGB values and not amounts of light, so that equal steps between them look equal.
pub fn Palette.colors(self) -> List<Rgb> { @hex_colors.map(hex => srgb(hex).to_srgb()) }

// `level` goes from 0 for the first color to 1 for the last.
pub fn pick(colors: [Rgb], level: F32) -> Rgb {
  along = saturate(level) * 7
  below = along.to_int_clamped(0, 6)
  colors[below].mix(colors[below + 1], along - F32(below))
}

expect (pick(Palette.gray.colors(), 0.5).g * 255).round() == 0x82
expect pick(Palette.gray.colors(), 2).g > 0.99

test "no palette comes back to a color that it has used, so a color means one temperature" {
  colors = Palette.all[each(0..Palette.all.size)].colors()
  for cooler in 0..=100 {
    for warmer in cooler + 3..=100 {
      change = (pick(colors, F32(warmer) / 100) - pick(colors, F32(cooler) / 100)) * 255
      expect change.r.abs() + change.g.abs() + change.b.abs() > 12
    }
  }
}
