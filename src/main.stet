// fixmap: maps the expected error of radio fixes from a layout of towers.
import cli
import io
import ./options { Options }
import ./picture
import ./ppm
import ./survey { Survey }

fn main() -> u8 {
  chosen = cli.read<Options>("fixmap") catch e { return cli.report(e) }
  map = Survey(chosen.site(), chosen.map_grid())
  image = picture.draw(map, chosen.bands(), chosen.zoom)
  io.save(chosen.out.path(), ppm.encode(image)) catch e { return io.report(1, "fixmap: {e}") }
  0
}
