// The dishes of a breakfast, and what each makes of an egg.
import ./doneness { Doneness, doneness }
import ./egg { Egg }

// An egg that has cooked for `too_firm_at` seconds is past what the dish wants.
pub table Dish | label: Str  | wants: Doneness | too_firm_at: Int? {
  rice         | "Rice"      | :raw            | 45
  toast        | "Toast"     | :soft           | 420
  ramen        | "Ramen"     | :jammy          | 600
  lunch_box    | "Lunch box" | :hard           | none
}

pub table Verdict | label: Str {
  right           | "Just right"
  too_runny       | "Too runny"
  too_firm        | "Too firm"
}

pub fn Dish.is_too_runny(self, seconds: Int) -> Bool { seconds < @wants.starts_at }

pub fn Dish.is_too_firm(self, seconds: Int) -> Bool {
  @too_firm_at is some(limit) and seconds >= limit
}

pub fn Dish.judge(self, egg: Egg) -> Verdict {
  claim (result == :right) == (doneness(egg) == @wants)

  // The deal goes by cooking times, and they agree with the layers.
  claim (result == :too_runny) == @is_too_runny(egg.seconds_cooked())
  claim (result == :too_firm) == @is_too_firm(egg.seconds_cooked())

  found = doneness(egg)
  if found == @wants { return :right }
  if Int(found) < Int(@wants) { :too_runny } else { :too_firm }
}

expect [299, 300, 419, 420].map(seconds => Dish.toast.judge(Egg.cooked_for(seconds)))
  == [Verdict.too_runny, :right, :right, :too_firm]

expect Dish.all.map(dish => dish.judge(Egg.cooked_for(510)))
  == [Verdict.too_firm, :too_firm, :right, :too_runny]
