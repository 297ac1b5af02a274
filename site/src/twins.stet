// A twin is an exact copy of a bubble, which lies beside it. This has what her twins and the
// planner's have in common: they're added to a network, and to whole sets of matching bubbles.
import ./network { Bubble, stands_alone }

pub fn with_twins(bubbles: [Bubble], doubled: [Int]) -> List<Bubble> {
  claim every i in 0..bubbles.size {
    twin_count(result[bubbles.size..], i) == doubled.count(it => it == i)
  }

  bubbles + doubled.map(index => Bubble { ..bubbles[index], twin_of: index })
}

pub spec fn twin_count(extras: [Bubble], index: Int) -> Int {
  extras.count(it => it.twin_of == index)
}

// The bubbles that match this one, itself included.
pub fn set_of(bubbles: [Bubble], index: Int) -> List<Int> {
  claim every i, bubble in bubbles {
    result.count(it => it == i) == Int(bubble.matches(bubbles[index]))
  }

  claim every i in result { 0 <= i < bubbles.size }

  indexes(bubbles).filter(i => bubbles[i].matches(bubbles[index]))
}

pub spec fn has_whole_sets(doubled: [Int], bubbles: [Bubble]) -> Bool {
  every i, one in bubbles {
    every j, other in bubbles {
      if one.matches(other) { doubled.count(it => it == i) == doubled.count(it => it == j) }
    }
  }
}

// No bubble of its set is a loop, or is designed in a bundle.
pub spec fn can_be_doubled(bubbles: [Bubble], index: Int) -> Bool {
  bubble = bubbles.get(index) else return false
  every i, other in bubbles { not other.matches(bubble) or stands_alone(bubbles, i) }
}

pub fn indexes(bubbles: [Bubble]) -> List<Int> { List.filled_by(bubbles.size, index => index) }
