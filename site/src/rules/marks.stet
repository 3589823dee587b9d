// Tape marks. Every place where something ever stands has one, and turns share them.
import ./items { Id }
import ./stage { Piece, Spot, Stage }

// A mark is stuck on the table or on a riser, and is measured from that one's front left corner.
// So a product that rides along on its riser keeps its mark.
pub data Mark { riser: Id?, x: Int, y: Int }

pub fn mark_under(piece: Piece, stage: Stage) -> Mark {
  id = stage.riser_under(piece) else return Mark { riser: none, x: piece.spot.x, y: piece.spot.y }
  riser = stage.pieces[id]
  Mark { riser: id, x: piece.spot.x - riser.left(), y: piece.spot.y - riser.front() }
}

// Where a mark is in one turn. It's none if it's on a riser that's off the table.
pub fn Mark.spot_on(self, stage: Stage) -> Spot? {
  id = @riser else return Spot { x: @x, y: @y }
  riser = try stage.pieces.get(id)
  Spot { x: riser.left() + @x, y: riser.front() + @y }
}

// The marks that a show needs, in the order that they're first used.
pub fn marks_for(stages: [Stage]) -> Set<Mark> {
  claim every stage in stages {
    every _, piece in stage.pieces { result.has(mark_under(piece, stage)) }
  }

  claim every mark in result {
    any stage in stages {
      any _, piece in stage.pieces { mark_under(piece, stage) == mark }
    }
  }

  var marks = Set<Mark>()
  for stage in stages {
    for _, piece in stage.pieces { marks.add(mark_under(piece, stage)) }
  }

  marks
}

// Names the marks A to Z, and then AA, AB and so on.
pub fn lettered(marks: Set<Mark>) -> Map<Mark, Text> {
  var letters = Map<Mark, Text>()
  for mark in marks { letters[mark] = letter(letters.size) }
  letters
}

fn letter(index: Int) -> Text {
  last = "{Char('A' + u8(index % 26))}"
  if index < 26 { last } else { letter(index / 26 - 1) + last }
}

expect [0, 25, 26, 27, 701, 702].map(letter) == ["A", "Z", "AA", "AB", "ZZ", "AAA"]
