// The games that the page has.

pub table Mode | label: Str {
  cook         | "Cook and spin"
  guess        | "Mystery eggs"
  breakfast    | "Breakfast"
}
