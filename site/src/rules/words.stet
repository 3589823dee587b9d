// What the page and the printout say about a show.
import ./holding { care_for_load }
import ./items { Id }
import ./marks { Mark, mark_under }
import ./moves { Move }
import ./plan { Plan }
import ./show { Cue, Show }
import ./verdict { Trouble, Verdict }

pub fn name_of(plan: Plan, id: Id?) -> Text { plan.items[id else return "No product"].name }

pub fn headline(verdict: Verdict, featured: Str) -> Text {
  match verdict {
    :clear => "{featured} passes"
    :nothing_featured => "Nothing is featured yet"
    :no_phones => "{featured} isn't checked"
    :off_table | :covered(_, _) => "{featured} doesn't pass"
  }
}

pub fn reasons(verdict: Verdict, plan: Plan) -> List<Text> {
  match verdict {
    :clear => [
      "Its label is uncovered on {listed(plan.phones.filter(it => it.is_chosen).map(it => it.name))}.",
    ]
    :nothing_featured => ["Add a product, or add a turn for one that you have."]
    :no_phones => ["Choose at least one phone shape."]
    :off_table => ["It's off the table in its own turn."]
    :covered(hidden_by, troubles) => {
      behind = hidden_by.map(id => "Its label is behind {name_of(plan, id)}.")
      behind + grouped(troubles, plan)
    }
  }
}

// Phones that have the same trouble share a sentence.
fn grouped(troubles: [Trouble], plan: Plan) -> List<Text> {
  var phones = Map<Text, List<Text>>()
  for trouble in troubles {
    phones.get_or_insert(listed(faults(trouble, plan)), []).push(plan.phones[trouble.phone].name)
  }

  phones.map((fault, names) => "Its label is {fault} on {listed(names)}.")
}

pub fn faults(trouble: Trouble, plan: Plan) -> List<Text> {
  var found = Set<Text>()
  if trouble.is_cropped { found.add("out of frame") }
  for index in trouble.overlays {
    found.add("under the {plan.phones[trouble.phone].overlays[index].kind.label.lower_ascii()}")
  }

  found.keys()
}

// A word or two for a badge.
pub fn status(verdict: Verdict) -> Str {
  claim (result == "Passes") == (verdict is :clear)

  match verdict {
    :clear => "Passes"
    :nothing_featured | :no_phones => "Not checked"
    :off_table => "Off the table"
    :covered(hidden_by, _) if not hidden_by.is_empty() => "Hidden"
    :covered(_, troubles) if troubles.any(it => not it.overlays.is_empty()) => "Covered"
    :covered(_, _) => "Out of frame"
  }
}

// The line above a list of moves that no order would make possible without it.
pub fn first_lift(cue: Cue) -> Text? {
  if cue.lifted.is_empty() { return none }
  line = "First lift {listed(cue.lifted.map(id => cue.before.pieces[id].item.name))} clear."
  line + cue.lifted.map(id => cautions(id, cue)).join("")
}

pub fn instruction(move: Move, cue: Cue, marks: Map<Mark, Text>) -> Text {
  line = order(move, cue, marks)
  if cue.lifted.has(move.id) { line } else { line + cautions(move.id, cue) }
}

// The end of the line that first picks up a riser, about the products on it that stay where they
// are.
fn cautions(riser: Id, cue: Cue) -> Text {
  var left = List<Text>(), holds = ""
  for id, care in care_for_load(riser, cue.lifted.has(riser), cue.before, cue.stage) {
    name = cue.stage.pieces[id].item.name
    match care {
      :leave => left.push(name)
      :hold(next) =>
        holds.add(" Hold {name} in place until {cue.stage.pieces[next].item.name} is under it.")
    }
  }

  if left.is_empty() { holds } else { " Leave {listed(left)} in place.{holds}" }
}

fn order(move: Move, cue: Cue, marks: Map<Mark, Text>) -> Text {
  piece = cue.stage.pieces.get(move.id)
    else return "Take {cue.before.pieces[move.id].item.name} off the table."
  to = mark_under(piece, cue.stage)
  riser = to.riser.map(id => cue.stage.pieces[id].item.name)
  destination = if riser is some(name) { "{marks[to]} on {name}" } else { marks[to] }

  was = cue.before.pieces.get(move.id) else return "Put {piece.item.name} at {destination}."
  from = mark_under(was, cue.before)
  if from == to and riser is some(name) { return "{piece.item.name} rides along on {name}." }
  "Move {piece.item.name} from {marks[from]} to {destination}."
}

pub fn tally(show: Show) -> Text {
  spec is_all_skipped = every cue in show.cues { cue.is_skipped }
  claim (result == "Every turn is skipped.") == is_all_skipped
  claim (result == "Every turn passes.")
    == (not is_all_skipped and every cue in show.cues { cue.is_skipped or cue.verdict is :clear })

  if show.is_all_skipped() { return all_skipped }
  failing = turn_numbers(show, cue => cue.verdict is not :clear)
  if failing.is_empty() { return "Every turn passes." }
  which = if failing.size == 1 { "turn" } else { "turns" }
  "{score(show)} Look again at {which} {listed(failing)}."
}

// The line under the tally.
pub fn skips(show: Show, plan: Plan) -> Text? {
  var turns = List<Text>()
  for index, cue in show.cues {
    if cue.is_skipped {
      turns.push("turn {index + 1}, {name_of(plan, cue.featured)}")
    }
  }

  if turns.is_empty() { none } else { "Skipped: {turns.join("; ")}." }
}

// What has come of arranging the show.
pub fn outcome(show: Show, plan: Plan) -> Text {
  if show.is_all_skipped() { return all_skipped }
  homeless = plan.items
    .filter(
      (id, item) => not item.is_fixed()
        and show.cues.any(cue => not cue.is_skipped and not cue.stage.pieces.has(id))
    )
    .map((_, item) => item.name)
  waits = if homeless.size == 1 { "waits" } else { "wait" }
  score(show)
    + about_turns(show, "is tight", "are tight", cue => cue.is_tight)
    + about_turns(show, "fails", "fail", cue => cue.verdict is not :clear)
    + if homeless.is_empty() { "" } else { " {listed(homeless)} {waits} off the table." }
}

const all_skipped = "Every turn is skipped."

fn score(show: Show) -> Text {
  total = show.cues.count(cue => not cue.is_skipped)
  passing = show.cues.count(cue => not cue.is_skipped and cue.verdict is :clear)
  verb = if passing == 1 { "passes" } else { "pass" }
  "{passing} of {total.with_noun("turn", "turns")} {verb}."
}

// A skipped turn is never among them.
fn turn_numbers(show: Show, is_meant: fn(Cue) -> Bool) -> List<Text> {
  var numbers = List<Text>()
  for index, cue in show.cues {
    if not cue.is_skipped and is_meant(cue) { numbers.push("{index + 1}") }
  }

  numbers
}

fn about_turns(show: Show, of_one: Str, of_several: Str, is_meant: fn(Cue) -> Bool) -> Text {
  numbers = turn_numbers(show, is_meant)
  match numbers {
    [] => ""
    [number] => " Turn {number} {of_one}."
    else => " Turns {listed(numbers)} {of_several}."
  }
}

pub fn cm(millimeters: Int) -> Text { "{F64(millimeters) / 10.0}" }

pub fn listed(names: [Text]) -> Text {
  if names.size < 2 { return names.join("") }
  "{names[..names.size - 1].join(", ")} and {names[names.size - 1]}"
}
