// Who the eggs are. Each nest has its own color of shell, and its eggs take turns at its names.

// A nest's names share an initial, which the panel's buttons show.
const names: List<List<Text>> = [
  ["Momo", "Mochi", "Mugi"],
  ["Kuri", "Koko", "Kumo"],
  ["Sora", "Suzu", "Sumi"],
  ["Yuzu", "Yuki", "Yomogi"],
  ["Hana", "Hoshi", "Haru"],
  ["Tama", "Taro", "Tofu"],
]

const shell_colors: [Literal; 6] = [
  "#fff8ec", "#f3c797", "#d3eee3", "#fbdccb", "#e5ad79", "#f8efc6",
]

pub fn name(nest: Size, eaten_before: Int) -> Text { names[nest][eaten_before % names[nest].size] }

// A mystery egg has only a letter.
pub fn letter(nest: Size) -> Text { ["A", "B", "C"][nest] }

// Breakfast's eggs have names of their own, so that nobody takes one for an egg that they know.
pub const breakfast_names: List<Text> = ["Anko", "Beni", "Chiyo", "Dango", "Ebi", "Fuku"]

pub fn shell_color(nest: Size) -> Literal { shell_colors[nest] }
