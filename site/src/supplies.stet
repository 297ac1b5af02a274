// What she takes from the bag before she begins: the new balloons of each color, and any offcuts.
import ./color { Color }
import ./offcuts { Source }

// How many balloons of each color to take from the bag, in the order they're first needed.
pub fn balloons_to_take(sources: [Source]) -> List<(Color, Int)> {
  // A color is listed once, with the number of new balloons that the plan has of it.
  claim every (color, count) in result {
    count > 0 and count == sources.count(it => it.is_new() and it.color == color)
  }

  claim every source in sources {
    if source.is_new() { result.count(((color, _)) => color == source.color) == 1 }
  }

  // She never runs out, and takes none that she doesn't need.
  claim result.sum(((_, count)) => count) == sources.count(it => it.is_new())

  var counts = Map<Color, Int>()
  for i, source in sources {
    invariant every color: Color {
      (counts.get(color) else 0) == sources[..i].count(it => it.is_new() and it.color == color)
    }

    invariant every _, count in counts { count > 0 }
    invariant counts.values().sum() == sources[..i].count(it => it.is_new())

    if source.is_new() { counts.get_or_insert(source.color, 0) += 1 }
  }

  counts.map((color, count) => (color, count))
}

// The last of the things to take, if any offcut is used.
pub fn offcut_tally(sources: [Source]) -> Text? {
  spec used = sources.count(it => it.offcut_of is not none)
  claim (result is none) == (used == 0)
  claim if result is some(tally) { tally == used.with_noun("offcut", "offcuts") }

  count = sources.count(it => not it.is_new())
  if count == 0 { none } else { count.with_noun("offcut", "offcuts") }
}
