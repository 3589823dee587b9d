// What the page and the printout say about a show.
import ./items { Id }
import ./plan { Plan }
import ./verdict { Trouble, Verdict }

pub fn name_of(plan: Plan, id: Id?) -> Text { plan.items[id else return "No product"].name }

pub fn headline(verdict: Verdict, featured: Str) -> Text {
  match verdict {
    :clear => "{featured} passes"
    :nothing_featured => "Nothing is featured yet"
    :no_phones => "{featured} isn't checked"
    :off_table | :covered(_, _) => "{featured} doesn't pass"
  }
}

pub fn reasons(verdict: Verdict, plan: Plan) -> List<Text> {
  match verdict {
    :clear => [
      "Its label is uncovered on {listed(plan.phones.filter(it => it.is_chosen).map(it => it.name))}.",
    ]
    :nothing_featured => ["Add a product, and it takes this turn."]
    :no_phones => ["Choose at least one phone shape."]
    :off_table => ["It's off the table in its own turn."]
    :covered(hidden_by, troubles) => {
      behind = hidden_by.map(id => "Its label is behind {name_of(plan, id)}.")
      behind + grouped(troubles, plan)
    }
  }
}

// Phones that have the same trouble share a sentence.
fn grouped(troubles: [Trouble], plan: Plan) -> List<Text> {
  var phones = Map<Text, List<Text>>()
  for trouble in troubles {
    phones.get_or_insert(listed(faults(trouble, plan)), []).push(plan.phones[trouble.phone].name)
  }

  phones.map((fault, names) => "Its label is {fault} on {listed(names)}.")
}

pub fn faults(trouble: Trouble, plan: Plan) -> List<Text> {
  var found = Set<Text>()
  if trouble.is_cropped { found.add("out of frame") }
  for index in trouble.overlays {
    found.add("under the {plan.phones[trouble.phone].overlays[index].kind.label.lower_ascii()}")
  }

  found.keys()
}

// A word or two for a badge.
pub fn status(verdict: Verdict) -> Str {
  match verdict {
    :clear => "Passes"
    :nothing_featured | :no_phones => "Not checked"
    :off_table => "Off the table"
    :covered(hidden_by, _) if not hidden_by.is_empty() => "Hidden"
    :covered(_, troubles) if troubles.any(it => not it.overlays.is_empty()) => "Covered"
    :covered(_, _) => "Out of frame"
  }
}

pub fn listed(names: [Text]) -> Text {
  if names.size < 2 { return names.join("") }
  "{names[..names.size - 1].join(", ")} and {names[names.size - 1]}"
}

pub fn unused_name(stem: Str, taken: [Text]) -> Text {
  var number = 1
  while taken.has("{stem} {number}") { number += 1 }
  "{stem} {number}"
}
