// Who the eggs are. Each nest has its own color of shell, and its own name.

const names: List<Text> = ["Momo", "Kuri", "Sora", "Yuzu", "Maru", "Mugi"]

const shell_colors: [Literal; 6] = [
  "#fff8ec", "#f3c797", "#d3eee3", "#fbdccb", "#e5ad79", "#f8efc6",
]

pub fn name(nest: Size) -> Text { names[nest] }

pub fn shell_color(nest: Size) -> Literal { shell_colors[nest] }
