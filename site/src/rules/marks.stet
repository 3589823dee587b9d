// Tape marks. Every place where something ever stands has one, and turns share them.
import ./items { Id }
import ./stage { Piece, Spot, Stage }

// A mark is stuck on the table or on a riser, and is measured from that one's front left corner.
// So a product that rides along on its riser keeps its mark.
pub data Mark { riser: Id?, x: Int, y: Int }

pub fn mark_under(piece: Piece, stage: Stage) -> Mark {
  claim result.leads_to(piece, stage)

  id = stage.riser_under(piece) else return Mark { riser: none, x: piece.spot.x, y: piece.spot.y }
  riser = stage.pieces[id]
  Mark { riser: id, x: piece.spot.x - riser.left(), y: piece.spot.y - riser.front() }
}

// Measuring out the mark, and standing the item on it, puts the item at the piece's spot and at the
// height where it's judged. The mark is on its surface, and so can be taped.
pub spec fn Mark.leads_to(self, piece: Piece, stage: Stage) -> Bool {
  id = @riser else return @x == piece.spot.x and @y == piece.spot.y and stage.elevation(piece) == 0

  stage.pieces.get(id) is some(riser)
    and riser.item.is_riser()
    and riser.left() + @x == piece.spot.x
    and riser.front() + @y == piece.spot.y
    and stage.elevation(piece) == riser.item.size.height
    and 0 <= @x <= riser.item.size.width
    and 0 <= @y <= riser.item.size.depth
}

// Where a mark is in one turn. It's none if it's on a riser that's off the table.
pub fn Mark.spot_on(self, stage: Stage) -> Spot? {
  id = @riser else return Spot { x: @x, y: @y }
  riser = try stage.pieces.get(id)
  Spot { x: riser.left() + @x, y: riser.front() + @y }
}

// Whether this is a mark on the table whose tape, which lies just in front of it, is under a thing.
pub fn Mark.is_stood_over(self, stage: Stage) -> Bool {
  @riser is none
    and stage.pieces.any(
      (_, it) => it.left() <= @x <= it.right() and it.front() <= @y - 1 <= it.back()
    )
}

// The tape that's drawn on the table is where its item is drawn.
pub proof fn a_mark_is_drawn_under_its_item(piece: Piece, stage: Stage) {
  claim if mark_under(piece, stage).spot_on(stage) returns drawn { drawn == piece.spot }
}

// The marks that a show needs, in the order that they're first used.
pub fn marks_for(stages: [Stage]) -> Set<Mark> {
  claim every stage in stages {
    every _, piece in stage.pieces { result.has(mark_under(piece, stage)) }
  }

  claim every mark in result {
    any stage in stages {
      any _, piece in stage.pieces { mark_under(piece, stage) == mark }
    }
  }

  var marks = Set<Mark>()
  for stage in stages {
    for _, piece in stage.pieces { marks.add(mark_under(piece, stage)) }
  }

  marks
}

// Names the marks A to Z, and then AA, AB and so on.
pub fn lettered(marks: Set<Mark>) -> Map<Mark, Text> {
  claim every mark: Mark { result.has(mark) == marks.has(mark) }
  claim are_all_different(result)

  var letters = Map<Mark, Text>()
  for mark in marks {
    invariant every done, name in letters {
      not _rest.has(done) and 1 <= number_of(name) <= letters.size
    }

    invariant are_all_different(letters)

    letters[mark] = letter(letters.size)
  }

  letters
}

pub spec fn are_all_different(letters: Map<Mark, Text>) -> Bool {
  every a, first in letters {
    every b, second in letters { a == b or first != second }
  }
}

// A is 1, Z is 26 and AA is 27.
spec fn number_of(name: [u8]) -> Int {
  last = name.last() else return 0
  26 * number_of(name[..name.size - 1]) + Int(last) - 64
}

fn letter(index: Int) -> Text {
  require index >= 0
  claim number_of(result) == index + 1

  last = "{Char('A' + u8(index % 26))}"
  if index < 26 { last } else { letter(index / 26 - 1) + last }
}

expect [0, 25, 26, 27, 701, 702].map(letter) == ["A", "Z", "AA", "AB", "ZZ", "AAA"]
