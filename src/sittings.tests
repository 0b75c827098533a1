// How the tests of several subjects begin a sitting, and read its replies.
import ./fixtures { staircase }
import ./game { Flask, starting_water }
import ./seeds { Puzzle }
import ./session { Session }
import ./solver

// In village 23, these turns leave only the collar to find, at E2, under 1 sand that won't slide.
pub const stuck_23 = "k e,go under d4,b3,k e,d1,k e,k e,b3,c2,k e,go under b4,e2,k s,k e,d2,k n"

// Returns a sitting on the fixtures' staircase, after these lines, which have commas between.
pub fn on_staircase(lines: Str = "") -> Session {
  winning = solver.solve(staircase()) else panic("the staircase can be won")
  after_typing(Session(staircase(), winning.actions), lines)
}

// The same, in a real village.
pub fn in_village(seed: Int, lines: Str = "", flask: Flask = starting_water) -> Session {
  puzzle = Puzzle(seed).search_flasks_up_to(flask) else panic("the flask is enough")
  after_typing(Session(puzzle.start, puzzle.solution), lines)
}

fn after_typing(take session: Session, lines: Str) -> Session {
  if lines.is_empty() { return session }
  for line in lines.split(',') { _ = session.respond(line) }
  session
}

// Returns the reply to one last line, just as it's printed.
pub fn whole_reply(take session: Session, line: Str) -> Text { session.respond(line).text() }

// Types a line, and returns the reply with its line breaks and indents taken out.
pub fn unwrapped_reply(edit session: Session, line: Str) -> Text {
  session.respond(line).text().words().list().join(" ")
}

// Types a line, and returns the reply as it's laid out, but without any map above the water.
pub fn reply_below_map(edit session: Session, line: Str) -> Text {
  rows = session.respond(line).text().lines().map(row => "{row}")
  rows[rows.find_where(row => row.starts_with("Water ")) else 0..].join("\n")
}
