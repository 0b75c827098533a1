// Whole lines of colored text, to be printed together.
import colors
import extra/tui
import unicode/wrapping

pub const width = 79
const overhang = 2

pub table Ink | style: tui.Style {
  plain       | tui.Style {}
  bold        | tui.Style { bold: true }
  red         | tui.Style { color: :numbered(203) }
  orange      | tui.Style { color: :numbered(208) }
  yellow      | tui.Style { color: :numbered(220) }
  green       | tui.Style { color: :numbered(76) }
  blue        | tui.Style { color: :numbered(33) }
  purple      | tui.Style { color: :numbered(135) }
  pink        | tui.Style { color: :numbered(212) }
  sand        | tui.Style { color: :numbered(137) }
  tremor      | tui.Style { color: :cyan, bold: true }
  marker      | tui.Style { bold: true, reverse: true }
}

// Of 16 colors, the nearest to sand is red, which would look like a warning.
fn Ink.style_in(self, palette: colors.ColorSupport) -> tui.Style {
  if self == :sand and palette == :ansi16 { tui.Style { color: :yellow } } else { @style }
}

pub data Span { text: Text, ink: Ink = :plain }

pub type Page { lines: List<List<Span>> }

pub fn Page.new() -> Page { Page { lines: [] } }

pub fn Page.add_line(edit self, take spans: List<Span>) { @lines.push(spans) }

pub fn Page.skip_line(edit self) { @lines.push([]) }

// Adds prose, wrapped to the page's width.
pub fn Page.say(edit self, text: Str, ink: Ink = :plain) {
  for line in wrapped(text, width) { @add_line([Span { text: line, ink }]) }
}

// Adds text whose lines are already laid out. One that's too wide runs on below, indented further.
pub fn Page.quote(edit self, text: Str, ink: Ink = :plain) {
  for line in text.lines() {
    if line.char_count() <= width {
      @add_line([Span { text: line, ink }])
      continue
    }

    indent = line.size - line.trim_start().size
    for i, row in wrapped(line.trim_start(), width - indent - overhang) {
      margin = " ".repeat(if i == 0 { indent } else { indent + overhang })
      @add_line([Span { text: margin + row, ink }])
    }
  }
}

fn wrapped(text: Str, columns: Int) -> List<Text> {
  wrapping.at_spaces(text, F64(columns), word => F64(word.char_count()))
}

pub fn Page.text(self, palette: colors.ColorSupport = :plain) -> Text {
  lines = @lines.map(
    spans => tui.format_runs(
      spans.map(span => tui.Run { text: span.text, style: span.ink.style_in(palette) }),
      palette,
    )
  )
  lines.join("\n")
}

test "prose is wrapped, and only a palette with colors adds codes" {
  var page = Page()
  page.say("sand ".repeat(17), :red)
  expect page.text() == "{"sand ".repeat(15)}sand\nsand"
  expect page.text(:ansi256).contains("38;5;203")
}

test "a quoted line is kept as it is if it fits, and otherwise wraps without losing a word" {
  line = "{" ".repeat(each(0, 2, 4))}{"é".repeat(each(1..9))}{" sand".repeat(each(13..18))}"
  var page = Page()
  page.quote(line)
  expect (page.text() == line) == (line.char_count() <= width)
  expect page.text().lines().all(row => row.char_count() <= width)
  expect page.text().words().list() == line.words().list()
}

fn code_of(ink: Ink, palette: colors.ColorSupport) -> Text {
  var page = Page()
  page.say("x", ink)
  page.text(palette).cut('x').0
}

test "of 16 colors, only the red ink looks like a warning" {
  ink = each(Ink.all)
  is_red = ["31", "91"].any(red => code_of(ink, :ansi16).contains(red))
  expect is_red == (ink == :red)
}

test "sand is yellow of 16 colors, tan of more, and has no color where there's none" {
  expect code_of(:sand, :ansi16) == "\u{1b}[0;33m"
  expect code_of(:sand, each(:ansi256, :true_color)) == "\u{1b}[0;38;5;137m"
  expect code_of(:sand, :no_color) == "\u{1b}[0m" and code_of(:sand, :plain) == ""
}
