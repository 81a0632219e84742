// Says in words what was done to a character to make it fit the others.
import ../rules/layout { Cut }
import ../rules/seams { Widths }
import ../rules/tuck { Tucked }

pub fn about_cut(cut: Cut, own: Widths, common: Widths) -> Text {
  (from, to) = (own.at(cut), common.at(cut))
  if from == to { return "The {cut.name} is {to} mm wide already." }
  "The {cut.name} is {if to > from { "let out" } else { "taken in" }} from {from} to {to} mm."
}

// A pair that's had the same done to it gets one note.
pub fn about_pieces(pieces: [Tucked]) -> List<Text> {
  var notes = List<Text>()
  for piece in pieces.filter(it => it.was_changed()) {
    note = "The {piece.wish.name} is {what_was_done(piece)}."
    if not notes.has(note) { notes.push(note) }
  }

  notes
}

fn what_was_done(piece: Tucked) -> Text {
  if piece.size == 100 { return "moved" }
  if piece.swing == piece.wish.swing {
    "shrunk to {piece.size}%"
  } else {
    "moved and shrunk to {piece.size}%"
  }
}
