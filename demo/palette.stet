// Reduces a picture to at most 16 colours, and draws it in the terminal before and after.
import birch { Clusterer }

const width = 36
const height = 18

data Pixel { red: u8, green: u8, blue: u8 }

fn channels(pixel: Pixel) -> List<F64> { [F64(pixel.red), F64(pixel.green), F64(pixel.blue)] }

fn pixel_of(channels: [F64]) -> Pixel {
  levels = channels.map(level => u8(level.round().to_int_clamped(0, 255)))
  Pixel { red: levels[0], green: levels[1], blue: levels[2] }
}

// Stands in for a real picture.
fn sunset(x: Int, y: Int) -> Pixel {
  down = F64(y) / F64(height)
  from_sun = F64(x - 22).hypot(F64(y - 10))
  glow = (-from_sun / 7.0).exp()
  if y > 12 {
    return pixel_of([10.0 + 200.0 * glow, 30.0 + 110.0 * glow, 130.0 - 60.0 * down])
  }

  if from_sun < 3.5 { return pixel_of([255.0, 250.0 - 8.0 * from_sun, 170.0]) }
  pixel_of([
    60.0 + 220.0 * down + 70.0 * glow,
    40.0 + 60.0 * down + 140.0 * glow,
    150.0 - 90.0 * down,
  ])
}

fn draw(picture: [Pixel]) {
  for row in picture.chunks(width) {
    cells = row.map(pixel => "\u{1b}[48;2;{pixel.red};{pixel.green};{pixel.blue}m  ")
    Console.print("{cells.join("")}\u{1b}[0m")
  }
}

fn main() {
  picture = List.filled_by(width * height, i => sunset(i % width, i / width))
  Console.print("{Set.of(picture).size} colours")
  draw(picture)

  // A summary with many more clusters than the palette has colours gives a closer fit.
  var colours = Clusterer<Pixel>.new(channels, dimensions: 3, max_clusters: 256)
  for pixel in picture { colours.add(pixel) }
  grouping = colours.grouping(16)
  palette = grouping.groups.map(group => pixel_of(group.centre))

  Console.print("{palette.size} colours")
  draw(picture.map(pixel => {
    found = grouping.label(pixel) else panic("the picture has pixels")
    palette[found.index]
  }))
}
