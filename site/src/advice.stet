// One sentence on what to try next.
import ./growth/chart { Chart }
import ./growth/planting
import ./growth/watering
import ./rules/forest { Forest }
import ./rules/ground

pub const all_is_well =
  "Every shaded tree is joined to a sunny one. Try a stone on a cord, or move the shade."

pub fn for_forest(forest: Forest) -> Text {
  if forest.web.knots.is_empty() { return "Drag through the soil to draw a root." }
  if forest.trees.is_empty() {
    if forest.web.threads.is_empty() {
      return "Draw another root close by, and threads will join them."
    }

    return "Draw as much as you like. Then click the sky to plant a tree."
  }

  if forest.trees.size == 1 { return "Click the sky to plant a second tree." }
  if cut_off_tree(forest) is some(id) {
    return "The {planting.species_at(id).title} {whereabouts(id)} is cut off. Draw roots to join it to a sunny tree."
  }

  if forest.web.wet.is_empty() and watering.has_mostly_faded(forest.web) {
    return "Most of the shading has faded. Choose Water, and drag over roots to bring it back."
  }

  if forest.trees.all((_, tree) => tree.light == :sun) {
    return "Click a tree to put it in the shade, where it will need the others."
  }

  if forest.trees.all((_, tree) => tree.light == :shade) {
    return "Every tree is in the shade. Click one to give it sun."
  }

  all_is_well
}

// The poorest shaded tree that shares no web with a sunny one, if any tree is sunny.
pub fn cut_off_tree(forest: Forest) -> Int? {
  sunny = forest.trees.values().filter(tree => tree.light == :sun)
  if sunny.is_empty() { return none }
  chart = Chart.of(forest.web)
  forest.trees.keys()
    .filter(id => not sunny.any(tree => chart.connects(tree.foot, forest.trees[id].foot)))
    .min_by(id => forest.trees[id].sugar)
}

fn whereabouts(x: Int) -> Str {
  match x * 3 / ground.width {
    0 => "on the left"
    1 => "in the middle"
    else => "on the right"
  }
}
