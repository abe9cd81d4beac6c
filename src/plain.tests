// Compares the joiner with a plain version, which never reads any text. It's given each model as
// data, and works out the joined model from what the rules say.
import ./helpers { join_all, joined }
import ./lengths { Unit }
import ./model { BadModel }

const types = """
  shared FLOOR(name, height: z)
  WALL(name, floor, outline: length, layers, east: x, north: y, route: points)
  """

// Text that looks like references, lengths, comments and keywords.
table Decoy | text: Str {
  reference | "#1"
  quoted    | "it''s #2, 2.5"
  opener    | "/* #3"
  ending    | "\n);END;é"
}

table Gap | text: Str {
  nothing | ""
  blanks  | " \r\n\t"
  comment | "/* ' #1 **/"
}

// These are chosen so that heights in different units often agree, or do once they're rounded.
table Length | text: Str  | ten_thousandths: Int {
  zero       | "-0.0"     | 0
  ten        | "10"       | 100_000
  ten_feet   | "3.048"    | 30_480
  nearly     | "3.0481"   | 30_481
  in_mm      | "03048.00" | 30_480_000
  below      | "-120"     | -1_200_000
  tie        | "-0.050"   | -500
}

type Skip = Int where 0 <= it <= 2
data Floor { skip: Skip, is_upper: Bool, height: Length? }
data Wall { skip: Skip, name: Decoy, gap: Gap, target: u8, outline: Length, layers: Length }
type Floors = List<Floor> where it.size <= 4
type Walls = List<Wall> where it.size <= 6
data Distance { length: Length, unit: Unit }
data Offsets { x: Distance?, y: Distance?, z: Distance? }  // none for a plain 0
data Plan { unit: Unit, move: Offsets?, floors: Floors, walls: Walls }
type Plans = List<Plan> where 1 <= it.size <= 4
type Decimals = Int where 0 <= it <= 6  // No length here has more than five.

table tenths_of_mm(unit: Unit) -> Int {
  :mm   => 10
  :cm   => 100
  :m    => 10_000
  :inch => 254
  :ft   => 3048
}

// In hundred-thousandths of a millimeter.
fn size_of(length: Length, unit: Unit) -> Int { length.ten_thousandths * tenths_of_mm(unit) }

fn offset_size(offset: Distance?) -> Int {
  if offset is some(by) { size_of(by.length, by.unit) } else { 0 }
}

fn in_mm(length: Length, unit: Unit, decimals: Decimals?, offset: Distance? = none) -> Text {
  if unit == :mm and offset_size(offset) == 0 and decimals is none { return length.text }
  size = size_of(length, unit) + offset_size(offset)
  spelled(
    if decimals is some(count) and count < 5 { nearest(size, 10.pow(5 - count)) } else { size }
  )
}

// Of two multiples of the step that are equally near, it takes the one that's further from zero.
fn nearest(size: Int, step: Int) -> Int {
  below = size.floor_div(step) * step
  [below, below + step].min_by(multiple => ((multiple - size).abs(), -multiple.abs()))
    else panic("there are two")
}

fn spelled(size: Int) -> Text {
  sign = if size < 0 { "-" } else { "" }
  var digits = "{size.abs() / 100_000}.{(size.abs() % 100_000).zero_pad(5)}"
  while digits.ends_with("0") { digits.truncate(digits.size - 1) }
  "{sign}{digits.trim_suffix(".")}"
}

// Returns the model's own number for each floor, and then for each wall.
fn own_numbers(plan: Plan) -> List<Int> {
  skips = plan.floors.map(floor => floor.skip) + plan.walls.map(wall => wall.skip)
  List.filled_by(skips.size, at => skips[..at + 1].sum() + at + 1)
}

const unmoved = Offsets { x: none, y: none, z: none }

fn name_of(floor: Floor) -> Str {
  if floor.is_upper { "'L#1'" } else { "'l#1'" }
}

fn floor_line(number: Int, floor: Floor, unit: Unit, move: Offsets, decimals: Decimals?) -> Text {
  height = floor.height.map(length => in_mm(length, unit, decimals, move.z)) else "$"
  "#{number}=FLOOR({name_of(floor)},{height});\n"
}

// The wall may refer to any floor or wall of its model, including itself and later ones.
fn wall_lines(plan: Plan, numbers: [Int], unit: Unit, move: Offsets, decimals: Decimals?) -> Text {
  var lines = ""
  for at, wall in plan.walls {
    gap = wall.gap.text
    target = numbers[Int(wall.target) % numbers.size]
    outline = in_mm(wall.outline, unit, decimals)
    lines.add("#{numbers[plan.floors.size + at]}{gap}=WALL({gap}'{wall.name.text}',#{target}{gap},")
    lines.add("(({outline}{gap}),{outline}),({wall.layers.text},#{target}),")
    [x, y, z] = [move.x, move.y, move.z].map(offset => in_mm(wall.outline, unit, decimals, offset))
      else panic("there are three")
    lines.add("{x},({y},({y})),(({x},{gap}{y},{z}),$,(($,$,{z}),({x},$))));\n")
  }

  lines
}

// Lengths are spelled as they're listed, which is how `in_mm` leaves those in millimeters.
fn text_of(plan: Plan) -> Text {
  numbers = own_numbers(plan)
  var text = "MODEL {plan.unit.name};\n"
  for at, floor in plan.floors { text.add(floor_line(numbers[at], floor, :mm, unmoved, none)) }
  text + "DATA;\n{wall_lines(plan, numbers, :mm, unmoved, none)}END;\n"
}

fn move_options(plans: [Plan]) -> List<Text> {
  var options = List<Text>()
  for at, plan in plans {
    move = plan.move else continue
    offsets = [move.x, move.y, move.z].map(
      offset => offset.map(by => by.length.text + by.unit.name) else "0"
    )
    options.push("{at + 1}={offsets.join(",")}")
  }

  options
}

fn height_of(length: Length, plan: Plan) -> Int {
  size_of(length, plan.unit) + offset_size((plan.move else unmoved).z)
}

const model_names: [Str; 4] = ["a", "b", "c", "d"]

// These floors have no other field, so one that's level with the first is merged with it.
fn plain_warnings(plans: Plans) -> List<Text> {
  var firsts = Map<Bool, (Int, Int)>(), warnings = List<Text>()
  for at, plan in plans {
    for floor in plan.floors {
      height = height_of(floor.height else continue, plan)
      (first_at, first_height) = firsts.get_or_insert(floor.is_upper, (at, height))
      if height == first_height { continue }

      side = if height > first_height { "above" } else { "below" }
      distance = "{spelled((height - first_height).abs())} mm {side}"
      warnings.push(
        "{model_names[at]}: FLOOR {name_of(floor)} is {distance} the one in {model_names[first_at]}"
      )
    }
  }

  warnings
}

fn plain_join(plans: Plans, decimals: Decimals?) -> Text {
  var text = "MODEL mm;\n", kept = List<(Bool, Int?)>(), floor_numbers = List<List<Int>>()
  for plan in plans {
    var numbers = List<Int>()
    for floor in plan.floors {
      level = (floor.is_upper, floor.height.map(length => height_of(length, plan)))
      if floor.height is not none and kept.find(level) is some(at) {
        numbers.push(at + 1)
      } else {
        kept.push(level)
        numbers.push(kept.size)
        text.add(floor_line(kept.size, floor, plan.unit, plan.move else unmoved, decimals))
      }
    }

    floor_numbers.push(numbers)
  }

  text.add("DATA;\n")
  var last = Int(kept.size)
  for at, plan in plans {
    var numbers = copy floor_numbers[at]
    for wall in plan.walls {
      last += wall.skip + 1
      numbers.push(last)
    }

    text.add(wall_lines(plan, numbers, plan.unit, plan.move else unmoved, decimals))
  }

  text + "END;\n"
}

test "the joiner agrees with the plain version" (plans: Plans, decimals: Decimals?, extra: u8) {
  (summary, text) =
    join_all(plans.map(text_of), :mm, 1 + Int(extra), types, move_options(plans), decimals)
  expect text == plain_join(plans, decimals)

  var warnings = List<Text>()
  summary.floors.for_each_warning(model_names, :mm, line => warnings.push(line))
  expect warnings == plain_warnings(plans)
}

// Returns the joined model, or where and why the input was refused.
fn outcome(models: [Text], options: [Text], decimals: Decimals?, chunk_size: Int) -> Text {
  joined(models, :mm, chunk_size, types, options, decimals) catch BadModel(bad) {
    "{bad.index}:{bad.line}: {bad.problem.message()}"
  }
}

test "damage is refused or joined soundly, wherever the chunks end" (
  plan: Plan,
  position: u16,
  pick: u8,
  removes: Bool,
  decimals: Decimals,
) {
  alphabet = "'/*#019.-$(),=; \nA?".bytes
  var bytes = text_of(plan).into_bytes()
  at = Int(position) % bytes.size
  if removes { bytes.remove(at) } else { bytes.insert(at, alphabet[Int(pick) % alphabet.size]) }

  models = [bytes.into_text_lossy(), text_of(plan)]
  options = move_options([plan])
  result = outcome(models, options, none, 4096)
  expect outcome(models, options, none, 1) == result

  // What was written is a model with rising numbers, which another join leaves as it is.
  if result.starts_with("MODEL") { expect joined([result], types: types) == result }

  // Rounding changes no refusal, and gives what rounding the exact join would.
  rounded = outcome(models, options, decimals, 4096)
  expect rounded
    == if result.starts_with("MODEL") { outcome([result], [], decimals, 1) } else { result }
}
