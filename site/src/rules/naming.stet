// The printout goes by names alone, so no two things may have names that read alike.
import unicode
import ./items { Id, Item }
import ./phones { Phone }
import ./plan { Plan }

// The list of tape marks says "Table" where it would otherwise name a riser.
pub const table_name = "Table"

// Names read alike if they differ only in capitals, spacing or characters that don't show.
fn reading(name: Str) -> Text {
  visible = unicode.split_where(name, unicode.is_default_ignorable).join("")
  unicode.name_key(unicode.words(visible).list().join(" "))
}

pub fn is_taken(name: Str, taken: [Text]) -> Bool {
  taken.any(other => reading(other) == reading(name))
}

pub fn unused_name(stem: Str, taken: [Text]) -> Text {
  numbered(stem, 1, Set.of(taken.map(name => reading(name))))
}

fn numbered(stem: Str, first: Int, readings: Set<Text>) -> Text {
  claim not readings.has(reading(result))

  var number = first
  loop {
    name = "{stem} {number}"
    if not readings.has(reading(name)) { return name }
    number += 1
  }
}

// The page's fields refuse a name that's taken, but a file can hold anything.
pub fn with_clear_names(plan: Plan) -> Plan {
  claim are_named_apart(result.items)

  names = told_apart(plan.phones.map(phone => or_unnamed(phone.name)))
  phones = List.filled_by(names.size, at => Phone { ..plan.phones[at], name: names[at] })
  Plan { ..plan, phones, items: named_apart(plan.items) }
}

fn named_apart(items: Map<Id, Item>) -> Map<Id, Item> {
  claim are_named_apart(result)

  ids = items.keys()
  names = told_apart([table_name] + ids.map(id => or_unnamed(items[id].name)))
  var named = Map<Id, Item>()
  for at, id in ids {
    invariant every _, item in named {
      any done in 1..=at { item.name == names[done] }
    }

    named[id] = Item { ..items[id], name: names[at + 1] }
  }

  named
}

fn or_unnamed(name: Str) -> Text {
  if reading(name).is_empty() { "Unnamed" } else { name }
}

// Numbers each name that reads like an earlier one.
fn told_apart(names: [Text]) -> List<Text> {
  claim result.size == names.size and all_differ(result)
  claim every at in 0..names.size {
    if is_first(names, at) { result[at] == names[at] }
  }

  var taken = Set.of(names.map(name => reading(name))), used = Set<Text>(), apart = List<Text>()
  for at, name in names {
    invariant apart.size == at and all_differ(apart)
    invariant every given in names { taken.has(reading(given)) }
    invariant every done in apart { used.has(reading(done)) and taken.has(reading(done)) }
    invariant every later in at..names.size {
      if is_first(names, later) { not used.has(reading(names[later])) }
    }

    invariant every done in 0..at {
      if is_first(names, done) { apart[done] == names[done] }
    }

    clear = if used.has(reading(name)) { numbered(unicode.trim(name), 2, taken) } else { name }
    taken.add(reading(clear))
    used.add(reading(clear))
    apart.push(clear)
  }

  apart
}

spec fn are_named_apart(items: Map<Id, Item>) -> Bool {
  every i, a in items {
    reading(a.name) != reading(table_name)
      and every j, b in items { i == j or reading(a.name) != reading(b.name) }
  }
}

spec fn all_differ(names: [Text]) -> Bool {
  every at in 0..names.size { is_first(names, at) }
}

spec fn is_first(names: [Text], at: Int) -> Bool {
  0 <= at < names.size and every earlier in 0..at { reading(names[earlier]) != reading(names[at]) }
}
