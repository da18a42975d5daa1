// Puts a piece's steps into sentences, such as "Slides diagonally."
import ../../share/rules { Gait, Purpose, Step }

// Steps that differ only in their direction share a sentence.
pub fn sentences(steps: [Step]) -> List<Text> {
  var families = Map<Step, List<Step>>()
  for step in Set.of(steps) { families.get_or_insert(family_of(step), []).push(step) }
  families.map((family, members) => {
    directions = if members.size == family.mirrored(:all_round).size {
      every_way(family)
    } else {
      some_ways(members)
    }

    "{verb(family)} {directions}{condition(family.purpose)}."
  })
}

fn family_of(step: Step) -> Step {
  (across, along) = (step.right.abs(), step.forward.abs())
  Step { ..step, right: min(across, along), forward: max(across, along) }
}

fn is_crooked(step: Step) -> Bool {
  step.right != 0 and step.forward != 0 and step.right.abs() != step.forward.abs()
}

fn verb(family: Step) -> Text {
  size = if is_crooked(family) {
    "{family.forward} by {family.right}"
  } else {
    "{family.forward} squares"
  }

  match (family.gait, family.forward) {
    (:leap, 1) => "Steps one square"
    (:leap, _) => "Leaps {size}"
    (:slide, 1) => "Slides"
    (:slide, _) => "Slides in leaps of {size}"
  }
}

fn every_way(family: Step) -> Text {
  if family.right == 0 { return "along a rank or file" }
  if is_crooked(family) { "in any direction" } else { "diagonally" }
}

fn some_ways(steps: [Step]) -> Text {
  var ways = List<Text>()
  for step in steps {
    way = direction(step, has_mirror: steps.has(Step { ..step, right: -step.right }))
    if not ways.has(way) { ways.push(way) }
  }

  ways.join(" or ")
}

// A crooked step's longer leg comes first, as it does in "2 by 1".
fn direction(step: Step, has_mirror: Bool) -> Text {
  along = if step.forward > 0 { "forward" } else { "back" }
  across = if has_mirror { "sideways" } else if step.right > 0 { "right" } else { "left" }
  if step.right == 0 { return along }
  if step.forward == 0 { return across }
  if has_mirror and not is_crooked(step) { return "diagonally {along}" }
  if step.right.abs() > step.forward.abs() {
    "{across} and {along}"
  } else {
    "{along} and {across}"
  }
}

table condition(purpose: Purpose) -> Str {
  :either    => ""
  :moving    => ", without capturing"
  :capturing => ", only to capture"
}
