// The sheet that the map is drawn on, with a panel for each plot.
import ./grid { Plot }
import ./page { Ink, Page, Span }

pub const panel_width = 12
pub const panel_height = 5
const margin = 2
const stride = panel_width + 1

data Mark { char: Char = ' ', ink: Ink = :plain }

pub type Canvas { marks: List<List<Mark>> }

pub fn Canvas.new() -> Canvas {
  blank_row = List.filled(margin + grid.columns * stride, Mark {})
  var canvas = Canvas { marks: List.filled(1 + grid.rows * panel_height, blank_row) }
  for column in 0..grid.columns {
    canvas.write(margin + column * stride + 5, 0, grid.column_name(column), :bold)
  }

  for row in 0..grid.rows {
    canvas.write(0, 1 + row * panel_height + 2, "{row + 1}", :bold)
  }

  canvas
}

fn Canvas.write(edit self, x: Int, y: Int, text: Str, ink: Ink) {
  for i, char in text.char_list() { @marks[y][x + i] = Mark { char, ink } }
}

// Writes from a plot's corner. The text may run on into the next panels.
pub fn Canvas.put(edit self, plot: Plot, x: Int, y: Int, text: Str, ink: Ink) {
  left = margin + grid.column_of(plot) * stride
  @write(left + x, 1 + grid.row_of(plot) * panel_height + y, text, ink)
}

pub fn Canvas.center(edit self, plot: Plot, y: Int, text: Str, ink: Ink) {
  @put(plot, (panel_width - text.char_count()) / 2, y, text, ink)
}

// Clears the gap on each side too, since a picture can run across it.
pub fn Canvas.erase(edit self, plot: Plot, y: Int) {
  @put(plot, -1, y, " ".repeat(panel_width + 2), :plain)
}

// Centers the text on an erased row, so that it can't be mistaken for part of a picture.
pub fn Canvas.stamp(edit self, plot: Plot, y: Int, text: Str, ink: Ink) {
  @erase(plot, y)
  @center(plot, y, text, ink)
}

pub fn Canvas.print(self, edit page: Page) {
  for row in @marks {
    end = row.find_last_where(mark => mark.char != ' ').map(last => last + 1) else 0
    var spans = List<Span>()
    for mark in row[..end] {
      if spans.last()?.ink != mark.ink { spans.push(Span { text: "", ink: mark.ink }) }
      spans[spans.size - 1].text.push_char(mark.char)
    }

    page.add_line(spans)
  }
}
