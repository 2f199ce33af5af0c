// Makes grids for the tests.
import ./grid { Grid }
import ./fields { Separator }
import ./lines { Lines }

pub fn grid_of(written: [Text], width: Size, separator: Separator = ',') -> Grid {
  text = written.join("\n") + "\n"
  var buffer = copy text.bytes, lines = Lines(text.size), loaded = Grid(separator, width)
  buffer.grow_to(grid.buffer_size(text.size), separator)
  count = lines.look_ahead(buffer)
  loaded.load(buffer, lines, count)
  loaded
}
