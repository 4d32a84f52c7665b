// Who the eggs are. Each nest has its own color of shell, and its eggs take turns at its names.

const names: List<List<Text>> = [
  ["Momo", "Hana", "Koko"],
  ["Kuri", "Goma", "Taro"],
  ["Sora", "Nami", "Kumo"],
  ["Yuzu", "Ume", "Suzu"],
  ["Maru", "Azuki", "Kuma"],
  ["Mugi", "Mochi", "Tama"],
]

const shell_colors: [Literal; 6] = [
  "#fff8ec", "#f3c797", "#d3eee3", "#fbdccb", "#e5ad79", "#f8efc6",
]

pub fn name(nest: Size, eaten_before: Int) -> Text { names[nest][eaten_before % names[nest].size] }

pub fn shell_color(nest: Size) -> Literal { shell_colors[nest] }
