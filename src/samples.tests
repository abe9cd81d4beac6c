// Generates sound entities, with every kind of value and gap, for stretches.tests.

import sim
import ./data_section { DataSection }
import ./helpers { any_number }
import ./lengths { Scale }
import ./moves { Move }
import ./numbering { Aliases, Renumbering }
import ./offsets { Offset }
import ./rounding { Decimals }
import ./schema { Schema }
import ./transforms { Transform }

const declarations = """
  shared FLOOR(height: length)
  A(x: x, y: y)
  WALL_2(name, size: length, parts, depth: z)
  MARK()
  A_NAME_THAT_IS_TOO_LONG_FOR_THE_TABLE(other, size: points)
  PIPE(route: points, width: length, spare: points)
  """

pub fn varied_schema() -> Schema { schema.parse(declarations) }

fn any_gap() -> Text {
  if Sim.below(8) > 0 { return "" }
  sim.one_of([" ", "\r\n\t", "/**/", "/*\n' #1, (2.5); **/", " ".repeat(Sim.below(140))])
}

fn any_value(is_length: Bool, references: [Int], depth: Int) -> Text {
  value = match Sim.below(if is_length { 5 } else { 9 }) {
    0 if depth < 6 => {
      items = List.filled_by(Sim.below(4), _ => any_value(is_length, references, depth + 1))
      "({any_gap()}{items.join(",")})"
    }
    1 => Text("$")
    5 | 6 => "#{sim.one_of(["", "", "", "00"])}{sim.one_of(references)}"
    7 => "'{sim.one_of(["", "''", "it''s #2, 2.5", "/* é", ");\n#3=A("]).repeat(Sim.below(9))}'"
    8 => Text(sim.one_of(["END", "a_1b", "Z9"]))
    else => any_number()
  }

  "{any_gap()}{value}{any_gap()}"
}

// What a moved model may have in a points field.
fn any_points(depth: Int) -> Text {
  kind = Sim.below(if depth < 5 { 4 } else { 3 })
  items = if kind == 3 {
    List.filled_by(Sim.below(6), _ => any_points(depth + 1))
  } else {
    List.filled_by(
      2 + Sim.below(2),
      _ => "{any_gap()}{sim.one_of([any_number(), any_number(), "$"])}{any_gap()}",
    )
  }

  if kind == 0 { "{any_gap()}$" } else { "{any_gap()}({items.join(",")}){any_gap()}" }
}

fn any_offset() -> Offset? {
  offset = Offset.new(any_number(sim.one_of([6, 18])), lengths.unscaled)
  if offset.is_zero() or Sim.below(4) == 0 { none } else { offset }
}

pub fn any_move() -> Move { Move { offsets: [any_offset(), any_offset(), any_offset()] } }

pub data Sample { section: DataSection, text: List<u8> }

// The numbers are chosen so that they often gain or lose a digit, or pass eight.
pub fn any_sample(scale: Scale, move: Move?, count: Int, decimals: Decimals? = none) -> Sample {
  types = varied_schema()
  edges = [3, 990, 65_530, 9_999_990, 99_999_990, 999_999_999_990]
  last_shared = sim.one_of(edges) + Sim.below(12)
  var aliases = Aliases.new(), number = max(last_shared, sim.one_of(edges)), text = ""
  aliases.add(1, sim.one_of(edges))
  aliases.add(last_shared, 2)
  for _ in 0..count {
    number += 1 + Sim.below(3)
    declared = types.type_at(1 + Sim.below(5))
    references = [1, last_shared, last_shared + 1, number, number + Sim.below(20)]
    fields = declared.fields
      .map(field => if field.mark is :points and move is not none {
        any_points(0)
      } else {
        any_value(field.mark.is_length(), references, 0)
      })
      .join(",")
    text.add("{any_gap()}#{number}{any_gap()}={any_gap()}{declared.name}{any_gap()}")
    text.add("({fields}){any_gap()};")
  }

  renumbering = Renumbering.new(aliases, sim.one_of(edges))
  Sample {
    section: DataSection.new(Transform { scale, move, decimals }, renumbering),
    text: text.into_bytes(),
  }
}
