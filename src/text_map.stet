// A map of the ground's voltage, for the terminal.
import ./assessment { Assessment }
import ./raster { Raster }

const width = 72

// Each digit is the voltage in tenths of the grid's. A character is about twice as tall as it's
// wide, so a line stands for two rows of cells.
pub fn draw(site: Assessment) -> Text {
  area = site.area()
  raster = Raster.new(site.field, area, max(area.extent().x, area.extent().y) / width)

  var lines = List<List<u8>>()
  for row in 0..raster.rows by 2 {
    lines.push(List.filled_by(raster.columns, column => {
      volts = (raster.at(column, row) + raster.at(column, min(row + 1, raster.rows - 1))) / 2.0
      '0' + u8((volts / site.field.grid_voltage() * 10.0).to_int_clamped(0, 9))
    }))
  }

  for reading in site.over_limit() {
    if not area.has(reading.probe.spot()) { continue }
    (column, row) = raster.nearest_cell(reading.probe.spot())
    lines[row / 2][column] = '!'
  }

  north_first = lines.reversed().map(line => line.utf8_lossy() + "\n").join("")
  north_first + """
    {area.description()}
    A digit is tenths of the voltage rise, and ! marks a reading over its limit.
    """
}
