// A twin is an exact copy of a bubble, which lies beside it. This has what her twins and the
// planner's have in common: they're added to a network, and to whole sets of matching bubbles.
import ./network { Bubble, stands_alone }

pub fn with_twins(designed: [Bubble], doubled: [Int]) -> List<Bubble> {
  claim every i in 0..designed.size {
    twin_count(result[designed.size..], i) == doubled.count(it => it == i)
  }

  designed + doubled.map(index => Bubble { ..designed[index], twin_of: index })
}

pub spec fn twin_count(extras: [Bubble], index: Int) -> Int {
  extras.count(it => it.twin_of == index)
}

pub fn set_of(designed: [Bubble], index: Int) -> List<Int> {
  claim every i, bubble in designed {
    result.count(it => it == i) == Int(bubble.matches(designed[index]))
  }

  claim every i in result { 0 <= i < designed.size }

  indexes(designed).filter(i => designed[i].matches(designed[index]))
}

pub spec fn has_whole_sets(doubled: [Int], designed: [Bubble]) -> Bool {
  every i, one in designed {
    every j, other in designed {
      if one.matches(other) { doubled.count(it => it == i) == doubled.count(it => it == j) }
    }
  }
}

// No bubble of its set is a loop, or is designed in a bundle.
pub spec fn can_be_doubled(designed: [Bubble], index: Int) -> Bool {
  bubble = designed.get(index) else return false
  every i, other in designed { not other.matches(bubble) or stands_alone(designed, i) }
}

pub fn indexes(bubbles: [Bubble]) -> List<Int> { List.filled_by(bubbles.size, index => index) }
