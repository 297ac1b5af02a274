// How this entertainer works. It's kept in her browser, and applies to every creature.
import json { Json }
import storage
import ./network { BalloonLength, Remedy, Stock, TwistAllowance }

data Settings is Json {
  balloon_length: BalloonLength = 150,
  twist_allowance: TwistAllowance = 2,
  // This is how the remedy is saved. The rest of the page knows it only as a Remedy.
  doubles_bubbles: Bool = true,
  uses_offcuts: Bool = false,
}

live saved = storage.slot("settings", Settings {})

pub live stock = Stock {
  length: @saved.value.balloon_length,
  twist_allowance: @saved.value.twist_allowance,
}

pub live remedy: Remedy = if @saved.value.doubles_bubbles {
  :double_a_bubble
} else {
  :add_a_balloon
}

pub live uses_offcuts = @saved.value.uses_offcuts

pub fn set_balloon_length(length: BalloonLength) { @saved.change(it => it.balloon_length = length) }

pub fn set_twist_allowance(allowance: TwistAllowance) {
  @saved.change(it => it.twist_allowance = allowance)
}

pub fn set_remedy(chosen: Remedy) {
  @saved.change(it => it.doubles_bubbles = chosen == :double_a_bubble)
}

pub fn set_offcuts(is_on: Bool) { @saved.change(it => it.uses_offcuts = is_on) }
