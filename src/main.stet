// fixmap: maps the expected error of radio fixes from a layout of towers.
import cli
import io
import ./options { Options }
import ./picture
import ./ppm
import ./report
import ./survey { Survey }

fn main() -> u8 {
  chosen = cli.read<Options>("fixmap") catch e { return cli.report(e) }
  (site, bands) = (chosen.site(), chosen.bands())
  map = Survey(site, chosen.map_grid())
  image = picture.draw(map, site.towers, bands, chosen.zoom)

  // Unlike io.save, this refuses /dev/stdout, where the legend would run on from the pixels.
  io.save_with(chosen.out.path(), fill: add => add(ppm.encode(image))) catch e {
    return io.report(1, "fixmap: {e}")
  }

  io.write_stdout(report.describe(map, site, bands)) catch e {
    return io.report(1, "fixmap: the map was saved, but the legend was lost: {e}")
  }

  0
}
