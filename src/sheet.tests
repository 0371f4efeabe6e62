import random

data Pair is csv.Csv { left: Text, right: Text }

fn pairs_in(text: Str) -> Size? {
  var count: Size = 0
  each_record<Pair>(text, _ => { count += 1 }) catch _ { return none }
  count
}

test "a sheet is read just when its first line names every column, however few rows it has" (
  seed: u64,
) {
  var rng = random.new(seed)
  var names: List<Text> = ["left", " right\t", "Left", "note", "7"]
  rng.shuffle(edit names)
  names.truncate(1 + rng.below(5))
  rows = List.filled_by(rng.below(3), _ => [Text("x"), ""][rng.below(2)])
  lines = [names.join(",")] + rows.map(cell => List.filled(names.size, cell).join(","))

  has_columns = names.has("left") and names.has(" right\t")
  expect pairs_in(lines.join("\n"))
    == if has_columns { rows.count(cell => cell == "x") } else { none }
}
