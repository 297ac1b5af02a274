// The twins that she asks for, by putting a set at Always.
import ./network { Bubble, is_single, stands_alone }
import ./twins { can_be_doubled, has_whole_sets, indexes, set_of }

// The bubbles of each set that she has put at Always.
pub fn doubled_by_her(designed: [Bubble]) -> List<Int> {
  claim every i in result {
    stands_alone(designed, i) and designed[i].twin_choice == :always
  }

  claim every i, bubble in designed {
    result.count(it => it == i)
      == Int(is_set_at_always(bubble, designed) and can_be_doubled(designed, i))
  }

  claim has_whole_sets(result, designed)

  indexes(designed).filter(index => is_always_doubled(designed, index))
}

pub spec fn is_set_at_always(bubble: Bubble, designed: [Bubble]) -> Bool {
  bubble.twin_choice == :always
    and every other in designed { not other.matches(bubble) or other.twin_choice == :always }
}

fn is_always_doubled(designed: [Bubble], index: Int) -> Bool {
  claim result == (is_set_at_always(designed[index], designed) and can_be_doubled(designed, index))

  designed[index].twin_choice == :always
    and set_of(designed, index)
      .all(i => designed[i].twin_choice == :always and is_single(designed, i))
}
