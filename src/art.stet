// The pictures in drawings.txt. Each begins with "= ", its name, and an ink for each of its rows.
// The big house's fifth row is blank, because the map prints heights there.
import ./page { Ink, Span }

const source: [u8] = embed "drawings.txt"
const drawings: Map<Text, List<Span>> = read_drawings()

fn read_drawings() -> Map<Text, List<Span>> {
  text = source.utf8() else panic("the drawings are text")
  var all = Map<Text, List<Span>>()
  for block in "\n{text}".split_text("\n= ") {
    [header, ..] = block.lines() else continue
    words = header.words().list()
    all[words[0]] = List.filled_by(words.size - 1, row => Span {
      text: block.lines()[row + 1],
      ink: Ink.from_name(words[row + 1]) else panic("each row has an ink"),
    })
  }

  all
}

pub fn drawing(name: Str) -> List<Span> { drawings.get(name) else panic("there's no such drawing") }

expect drawing("gate")[3] == Span { text: "    GAYT", ink: :red }
