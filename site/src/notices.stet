// Tells her about each bundle that's too long for one balloon, and so is split.
import ./network { Bubble }
import ./plan { Plan }

// A sentence for each bundle that's too long for one balloon.
pub fn split_notices(plan: Plan) -> List<Text> {
  // Each such bundle has one, which gives the length that it needs. With no such bundle there's
  // none.
  claim every bubble in plan.bubbles {
    needed = bubble.bundle_needs(plan.bubbles, plan.stock)
    needed <= plan.stock.length or result.any(it => it.ends_with(" a balloon of {needed} cm."))
  }

  claim result.is_empty()
    == plan.bubbles.all(it => it.bundle_needs(plan.bubbles, plan.stock) <= plan.stock.length)

  var notices = List<Text>()
  for i, bubble in plan.bubbles {
    needed = bubble.bundle_needs(plan.bubbles, plan.stock)
    if needed <= plan.stock.length or plan.bubbles[..i].any(it => it.lies_beside(bubble)) {
      continue
    }

    which = bundle_title(plan.bubbles.filter(it => bubble.lies_beside(it)))
    notices.push(
      "{which} are too long for one balloon, so they're split. Together they need"
        + " a balloon of {needed} cm."
    )
  }

  notices
}

fn bundle_title(bundle: [Bubble]) -> Text {
  first = bundle[0]
  if bundle.any(it => it.twin_of is not none) { return "The {first.name} and its twin" }
  "The {bundle.size} bubbles of the {first.part.name} ({bundle.map(it => it.name).join(", ")})"
}
