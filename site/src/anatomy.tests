import ./parts { Part }
import ./specimens { drawn_design }

test "at either end of its range, every style is drawn as long as it's twisted" {
  for style in Style.all {
    for length in [style.shortest, style.longest] {
      creature = build(Design(:red, changes: [Piece { style, length, color: :blue }]))
      expect creature.bubbles.any(bubble => bubble.color == :blue and bubble.length == length)
        == not style.is_absent()
      for i, bubble in creature.bubbles {
        expect curves.length_of(creature.lines[i]).is_near(F64(bubble.length), 0.4)
      }
    }
  }
}

test "the style with the most twists for every part still fits in a set of twists" {
  knottiest = Part.all.filter_map(part => part.styles().max_by(style => twist_count([style])))
  expect twist_count(knottiest) == 30
}

fn twist_count(styles: [Style]) -> Int {
  build(Design(:red, changes: styles.map(style => usual(style, :red)))).twists.size
}

// A style's bubbles at their usual length, on the dog. A loop has one twist, and other bubbles have
// two. The head is twist 0.
fn bubbles_of(style: Style) -> Text {
  bubbles = build(Design(:red, changes: [usual(style, :blue)])).bubbles
  own = bubbles.filter(bubble => bubble.color == :blue)
  own.map(it => "{it.length}@{it.from}{if it.is_loop() { "" } else { "-{it.to}" }}").join(" ")
}

table expected_bubbles(style: Style) -> Str {
  :no_ears or :no_horns or :no_legs or :no_wings or :no_tail => ""
  :snout           => "10@0-1"
  :button_nose     => "8@0-1 4@1-2"
  :jaws            => "7@0-1 11@1-2 11@1-3"
  :bill            => "7@0-1 20@1"
  :trunk           => "7@0-1 26@1-2"
  :perky_ears      => "10@0-2 10@0-2"
  :floppy_ears     => "24@0 24@0"
  :round_ears      => "6@0 6@0"
  :bunny_ears      => "32@0 32@0"
  :jumbo_ears      => "36@0 36@0"
  :unicorn_horn    => "15@0-3"
  :antlers         => "10@0-3 10@3-4 10@3-5 10@0-6 10@6-7 10@6-8"
  :feelers         => "9@0-3 4@3-4 9@0-5 4@5-6"
  :crest           => "20@0"
  :straight_neck   => "9@0-3"
  :swan_neck       => "28@0-3"
  :beaded_neck     => "5@0-3 5@3-4 5@4-5 5@5-6"
  :ruff            => "6@0-3 6@3 6@3 6@3 6@3 11@3-4"
  :sturdy_neck     => "11@0-3 11@0-3"
  :slim_body       => "16@3-5"
  :plump_body      => "16@3-5 16@3-5 16@3-5"
  :beaded_body     => "5@3-5 5@5-6 5@6-7 5@7-8 5@8-9"
  :humped_body     => "18@3-5 27@3-5"
  :spiky_body      => "8@3-5 7@5-6 8@5-7 7@7-8 8@7-9"
  :classic_legs    => "11@3-4 11@3-4 11@5-6 11@5-6"
  :paws            => "10@3-4 10@3-4 6@4 6@4 10@5-6 10@5-6 6@6 6@6"
  :stilts          => "20@3-4 20@3-5 20@6-7 20@6-8"
  :bird_legs       => "20@4-5 7@5-6 20@4-7 7@7-8"
  :flippers        => "20@3 20@3 20@4 20@4"
  :loop_wings      => "48@3 48@3"
  :butterfly_wings => "54@3 32@3 54@3 32@3"
  :dragon_wings    => "22@3-5 22@5-6 35@6-3 22@3-7 22@7-8 35@8-3"
  :feathered_wings => "54@3 43@3 32@3 54@3 43@3 32@3"
  :perky_tail      => "10@5-7"
  :pompom_tail     => "8@5-7 5@7-8"
  :curly_tail      => "34@5-7"
  :fan_tail        => "28@5 28@5 28@5"
  :fin_tail        => "22@5 22@5"
}

test "every style has its own bubbles, joined on at the right twists" {
  style = each(Style.all)
  expect bubbles_of(style) == expected_bubbles(style)
}

test "every stop of every slider gives a creature, with a bubble of that length" {
  for style in Style.all.filter(it => not it.is_absent()) {
    for length in style.shortest..=style.longest {
      bubbles = build(Design(:red, changes: [Piece { style, length, color: :blue }])).bubbles
      expect bubbles.any(bubble => bubble.color == :blue and bubble.length == length)
    }
  }
}

test "every bubble has the color that was chosen for its part" (seed: u64) {
  design = drawn_design(seed)
  for bubble in build(design).bubbles { expect bubble.color == design.piece(bubble.part).color }
}

table expected_sets(style: Style) -> Str {
  :snout                       => "snout"
  :button_nose                 => "snout, nose"
  :jaws                        => "head, upper jaw, lower jaw"
  :bill                        => "head"
  :trunk                       => "head, trunk"
  :unicorn_horn                => "horn"
  :antlers                     => "antler, inner tine, outer tine"
  :feelers                     => "feeler, knob"
  :straight_neck or :swan_neck => "neck"
  :beaded_neck                 => "neck bead"
  :ruff                        => "throat, neck"
  :slim_body                   => "body"
  :beaded_body                 => "body bead"
  :spiky_body                  => "body, spike"
  :stilts                      => "front leg, back leg"
  :bird_legs                   => "leg, foot"
  :dragon_wings                => "wing arm, wing top, wing edge"
  :perky_tail or :curly_tail   => "tail"
  :pompom_tail                 => "tail, pom-pom"
  else                         => ""
}

test "a style offers its sets that can be doubled, and no loop or bundle" {
  style = each(Style.all)
  expect doublable_sets(style).join(", ") == expected_sets(style)
}

test "on any creature, just the sets that are offered stand alone, and a bundle is of one part" (
  seed: u64,
) {
  design = drawn_design(seed)
  bubbles = build(design).bubbles
  for bubble in bubbles {
    beside = bubbles.filter(it => not it.is_loop() and it.joins(bubble.from, bubble.to))
    expect beside.all(it => it.part == bubble.part)
    expect (beside.size == 1)
      == doublable_sets(design.piece(bubble.part).style).has(bubble.set_name())
  }
}
