// The games that the page has, and what each of them allows.

pub table Mode | label: Str {
  cook         | "Cook and spin"
  mystery      | "Mystery eggs"
  breakfast    | "Breakfast"
}

// The buttons, the keys, the help and the fingers all go by this table.
pub table Feature | in_cook: Bool | in_mystery: Bool | in_breakfast: Bool {
  // Eggs can leave the board, for the spring or the basket.
  dips            | true          | false            | true
  tests           | true          | false            | true
  eating          | true          | false            | false
  seeing_inside   | true          | false            | false
  picking_times   | true          | false            | false
  // A tap in the basket dips a raw egg. In Breakfast, that would tell which eggs are raw.
  tapping_to_dip  | true          | false            | false
  // A chart outlasts a dip until a layer sets. In Breakfast, its going would give that moment away.
  lasting_charts  | true          | true             | false
  guesses         | false         | true             | false
  dishes          | false         | false            | true
  // A breakfast's eggs all start in the basket, and mustn't have to be dipped to reach the board.
  board_key       | false         | false            | true
}

pub fn Mode.has(self, feature: Feature) -> Bool {
  match self {
    :cook => feature.in_cook
    :mystery => feature.in_mystery
    :breakfast => feature.in_breakfast
  }
}
