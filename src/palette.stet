// Colours the threads. Each source gets its own stretch of the colour wheel, so that its letters
// look related and can still be told apart.

pub data Shade { ink: Text, wash: Text }

pub data Palette { sources: List<Shade>, threads: List<Shade> }

// The part of the wheel that's left empty after each source, counted in letters.
const gap = 3
const first_hue = 255.0

pub fn Palette.new(source_sizes: [Size]) -> Palette {
  slots = source_sizes.sum(size => size + gap)
  var sources = List<Shade>(), threads = List<Shade>(), slot = 0
  for size in source_sizes {
    sources.push(shade((F64(slot) + F64(size - 1) / 2.0) / F64(slots)))
    for at in 0..size { threads.push(shade(F64(slot + at) / F64(slots))) }
    slot += size + gap
  }

  Palette { sources, threads }
}

fn shade(turn: F64) -> Shade {
  hue = (first_hue + 360.0 * turn).to_radians()
  Shade { ink: from_oklch(0.58, 0.16, hue), wash: from_oklch(0.94, 0.04, hue) }
}

// In OKLCH, all hues of one lightness look equally dark. Many viewers only know sRGB.
fn from_oklch(lightness: F64, chroma: F64, hue: F64) -> Text {
  (a, b) = (chroma * hue.cos(), chroma * hue.sin())
  long = (lightness + 0.3963 * a + 0.2158 * b).powi(3)
  medium = (lightness - 0.1056 * a - 0.0639 * b).powi(3)
  short = (lightness - 0.0895 * a - 1.2915 * b).powi(3)
  red = 4.0767 * long - 3.3077 * medium + 0.2310 * short
  green = -1.2684 * long + 2.6097 * medium - 0.3413 * short
  blue = -0.0042 * long - 0.7034 * medium + 1.7076 * short
  "#{channel(red)}{channel(green)}{channel(blue)}"
}

fn channel(linear: F64) -> Text {
  encoded = if linear <= 0.0031 { 12.92 * linear } else { 1.055 * linear.pow(1.0 / 2.4) - 0.055 }
  (encoded * 255.0).round().to_int_clamped(0, 255).hex(2)
}

expect from_oklch(1.0, 0.0, 0.0) == "#ffffff"
expect from_oklch(0.628, 0.2577, (29.23).to_radians()) == "#ff0000"
expect Set.of(Palette([4, 1, 10]).threads.map(thread => thread.ink)).size == 15
