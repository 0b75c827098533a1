// The notes that slides sound, and the buried things that answer them.
import ./dune { Length }

// Real dunes boom at about these pitches. From the highest, they make a chord of D minor 9.
pub table Note | letter: Str | hertz: Int {
  ring         | "E"         | 165
  hum          | "C"         | 131
  drone        | "A"         | 110
  groan        | "F"         | 87
  thunder      | "D"         | 73
}

pub table note_of(length: Length) -> Note {
  1 => :ring
  2 => :hum
  3 => :drone
  4 => :groan
  5 => :thunder
}

claim every shorter: Length {
  every longer: Length {
    if shorter < longer { note_of(longer).hertz < note_of(shorter).hertz }
  }
}

pub table Thing | length: Length | is_keepsake: Bool {
  teacups       | 1              | true
  collar        | 2              | true
  shovel        | 3              | true
  bell          | 4              | true
  cistern       | 5              | false
}

pub const thing_count = 5

pub fn Thing.note(self) -> Note { note_of(@length) }

expect Thing.all.size == thing_count

test "each note has one thing that answers it" (note: Note) {
  expect Thing.all.count(thing => thing.note() == note) == 1
}
