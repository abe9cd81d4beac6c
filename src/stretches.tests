import sim
import ./helpers { any_number, joined, sample_schema }
import ./lengths { Scale, Unit }
import ./moves { Move }
import ./numbering { Aliases, Renumbering }
import ./offsets { Offset }
import ./rounding { Decimals }
import ./transforms { Transform }

// Returns the stretch of a chunk in meters, whose numbers are to go up by 100.
fn ahead(chunk: Str) -> Text {
  scale = lengths.scale_between(:m, :mm) else panic("they're metric")
  section = DataSection.new(
    Transform { scale, move: none, decimals: none },
    Renumbering.new(Aliases.new(), 100),
  )
  types = schema.parse(sample_schema)
  var workspace = Workspace.new(), out = Page.new()
  stretch = workspace.copy_stretch(chunk, Plan.new(section, types, TypeTable.new(types)), edit out)
  if stretch is none { "none" } else { out.bytes().utf8_lossy() }
}

test ahead {
  "a;b',$);#2=WALL($,#1,2.5,3);#3=NOTE($,$);#4=NO" => "#102=WALL($,#101,2500,3);#103=NOTE($,$);"
  "$);\n/* a */ #2=NOTE(';',$);\n#3 = NOTE"        => "\n/* a */ #102=NOTE(';',$);"
  "$);#2=NOTE($,$);#3=NOTE('a bad guess);#4="      => "none"
  "no entity ends here"                            => "none"
  "$);#2=NOTE('only one does"                      => "none"
  "$);#2=DOOR();#3="                               => "none"
}

test "entities that are only quoted aren't copied as entities" {
  lookalikes = "#7=NOTE($,#7);".repeat(12)
  entities = "#1=NOTE('{lookalikes}',#2);/*{lookalikes}*/#2=NOTE($,#1);"
  shifted = "#2=NOTE('{lookalikes}',#3);/*{lookalikes}*/#3=NOTE($,#2);"
  expect joined(
    ["MODEL m;DATA;#1=NOTE($,$);END;", "MODEL m;DATA;{entities}END;"],
    chunk_size: each(30..70),
  ) == "MODEL mm;\nDATA;\n#1=NOTE($,$);{shifted}END;\n"
}

fn notes(numbers: [Int], about: Int = 1) -> Text {
  numbers.map(number => "#{number}=NOTE('\n',#{about});\n").join("")
}

test "a number that's out of order is refused on its line, wherever the chunks end" {
  model = "MODEL m;DATA;\n{notes([1, 2, 3, 4, 5, 6, 7, 7, 8, 9, 10, 11])}END;"
  expect joined([model], chunk_size: each(40..90)) fails BadModel {
    index: 0,
    line: 16,
    problem: :number_out_of_order(7, 7),
  }
}

test "a reference past the last entity is remembered from any chunk" {
  model = "MODEL m;DATA;\n{notes([1, 2, 3, 4, 5])}{notes([6], 99)}{notes([7, 8, 9, 10, 11])}END;"
  expect joined([model], chunk_size: each(40..90)) fails BadModel {
    index: 0,
    line: 24,
    problem: :undefined(99),
  }
}

test "entities that the fast way declines are still copied, and their lines counted" {
  deep = "{"(".repeat(9)}#1{")".repeat(9)}"
  entities = List.filled_by(12, at => "#{at + 1}=NOTE('\n',{deep});\n").join("")
  size = each(90, 130, 200)
  expect joined(["MODEL m;DATA;{entities}END;"], chunk_size: size)
    == "MODEL mm;\nDATA;\n{entities}END;\n"
  expect joined(["MODEL m;DATA;{entities}?"], chunk_size: size) fails BadModel { line: 25, .. }
}

test "entities after END are refused" {
  model = "MODEL m;DATA;{notes([1, 2])}END;{notes([3, 4, 5, 6, 7, 8])}"
  expect joined([model], chunk_size: each(40..90)) fails BadModel { line: 5, .. }
}

test "no core has to wait for a chunk that was never given back" {
  start = Clock.monotonic()
  _ = joined(List.filled(40, "MODEL m;DATA;{notes([1, 2, 3, 4])}END;"), chunk_size: 30)
  expect Clock.monotonic() - start < 50ms
}

// The rest compare the fast way to copy entities with the plain one, which goes token by token.

const varied_schema = """
  shared FLOOR(height: length)
  A(x: x, y: y)
  WALL_2(name, size: length, parts, depth: z)
  MARK()
  A_NAME_THAT_IS_TOO_LONG_FOR_THE_TABLE(other, size: points)
  PIPE(route: points, width: length, spare: points)
  """

fn any_gap() -> Text {
  if Sim.below(8) > 0 { return "" }
  sim.one_of([" ", "\r\n\t", "/**/", "/*\n' #1, (2.5); **/", " ".repeat(Sim.below(140))])
}

fn any_value(is_length: Bool, references: [Int], depth: Int) -> Text {
  value = match Sim.below(if is_length { 5 } else { 9 }) {
    0 if depth < 6 => {
      items = List.filled_by(Sim.below(4), _ => any_value(is_length, references, depth + 1))
      "({any_gap()}{items.join(",")})"
    }
    1 => Text("$")
    5 | 6 => "#{sim.one_of(["", "", "", "00"])}{sim.one_of(references)}"
    7 => "'{sim.one_of(["", "''", "it''s #2, 2.5", "/* é", ");\n#3=A("]).repeat(Sim.below(9))}'"
    8 => Text(sim.one_of(["END", "a_1b", "Z9"]))
    else => any_number()
  }

  "{any_gap()}{value}{any_gap()}"
}

// What a moved model may have in a points field.
fn any_points(depth: Int) -> Text {
  kind = Sim.below(if depth < 5 { 4 } else { 3 })
  items = if kind == 3 {
    List.filled_by(Sim.below(6), _ => any_points(depth + 1))
  } else {
    List.filled_by(
      2 + Sim.below(2),
      _ => "{any_gap()}{sim.one_of([any_number(), any_number(), "$"])}{any_gap()}",
    )
  }

  if kind == 0 { "{any_gap()}$" } else { "{any_gap()}({items.join(",")}){any_gap()}" }
}

fn any_offset() -> Offset? {
  offset = Offset.new(any_number(sim.one_of([6, 18])), lengths.unscaled)
  if offset.is_zero() or Sim.below(4) == 0 { none } else { offset }
}

fn any_move() -> Move { Move { offsets: [any_offset(), any_offset(), any_offset()] } }

data Sample { section: DataSection, text: List<u8> }

// The numbers are chosen so that they often gain or lose a digit, or pass eight.
fn any_sample(
  schema: Schema,
  scale: Scale,
  move: Move?,
  count: Int,
  decimals: Decimals? = none,
) -> Sample {
  edges = [3, 990, 65_530, 9_999_990, 99_999_990, 999_999_999_990]
  last_shared = sim.one_of(edges) + Sim.below(12)
  var aliases = Aliases.new(), number = max(last_shared, sim.one_of(edges)), text = ""
  aliases.add(1, sim.one_of(edges))
  aliases.add(last_shared, 2)
  for _ in 0..count {
    number += 1 + Sim.below(3)
    declared = schema.type_at(1 + Sim.below(5))
    references = [1, last_shared, last_shared + 1, number, number + Sim.below(20)]
    fields = declared.fields
      .map(field => if field.mark is :points and move is not none {
        any_points(0)
      } else {
        any_value(field.mark.is_length(), references, 0)
      })
      .join(",")
    text.add("{any_gap()}#{number}{any_gap()}={any_gap()}{declared.name}{any_gap()}")
    text.add("({fields}){any_gap()};")
  }

  renumbering = Renumbering.new(aliases, sim.one_of(edges))
  Sample {
    section: DataSection.new(Transform { scale, move, decimals }, renumbering),
    text: text.into_bytes(),
  }
}

// Returns how many bytes the fast way took.
fn compare_ways(sample: Sample, schema: Schema) -> Size {
  types = TypeTable.new(schema)
  plan = Plan.new(sample.section, schema, types)
  var section = copy plan.section, workspace = Workspace.new(), out = Page.new()
  (size, lines) = workspace.copy_tiles(sample.text, plan, edit section, edit out)
  fast = out.bytes()

  var copier = Copier.for_stretch(sample.section), plain = List<u8>()
  copier.add(sample.text[..size], schema, bytes => plain.extend(bytes))
  expect copier.is_between_entities()
  expect fast.utf8_lossy() == plain.utf8_lossy() and fast == plain
  expect section.tally() == copier.section.tally()
  expect lines == sample.text[..size].count(byte => byte == '\n')
  size
}

test "the fast way takes ordinary entities, and agrees with the plain way" (from: Unit, to: Unit) {
  scale = lengths.scale_between(from, to) else return
  schema = schema.parse(varied_schema)
  sample = any_sample(schema, scale, each(none, any_move()), 1 + Sim.below(30))
  expect compare_ways(sample, schema) == sample.text.size
}

test "the two agree when lengths are rounded" (from: Unit, to: Unit, decimals: Decimals) {
  scale = lengths.scale_between(from, to) else return
  schema = schema.parse(varied_schema)
  sample = any_sample(schema, scale, each(none, any_move()), 1 + Sim.below(60), decimals)
  expect compare_ways(sample, schema) == sample.text.size
}

test "the two agree over many tiles and batches" (from: Unit) {
  scale = lengths.scale_between(from, :mm) else panic("it's metric")
  schema = schema.parse(varied_schema)
  sample = any_sample(schema, scale, each(none, any_move()), 400)
  expect compare_ways(sample, schema) == sample.text.size
}

test "the fast way takes no damage that the plain way refuses" (from: Unit) {
  scale = lengths.scale_between(from, :mm) else panic("it's metric")
  schema = schema.parse(varied_schema)
  whole = any_sample(schema, scale, each(none, any_move()), 3)
  for _ in 0..20 {
    var sample = copy whole
    for _ in 0..=Sim.below(2) {
      at = Sim.below(sample.text.size)
      byte = sim.one_of([sim.one_of("'/*#019.-$(),=; A_".bytes), u8(Sim.below(256))])
      if Sim.below(3) > 0 { sample.text.remove(at) }
      if Sim.below(3) > 0 { sample.text.insert(at, byte) }
    }

    _ = compare_ways(sample, schema)
  }
}

test "the two agree on any byte at any place in an entity" {
  set_time_limit(120s)
  schema = schema.parse(varied_schema)
  scale = lengths.scale_between(:ft, :mm) else panic("it's metric")
  section = DataSection.new(
    Transform { scale, move: none, decimals: none },
    Renumbering.new(Aliases.new(), 7),
  )
  whole = "#4=WALL_2(B,-1.5,(#5,'a'),$);".bytes
  at = each(0..whole.size)
  for byte in 0..256 {
    text = concat([whole[..at], [u8(byte)], whole[at..]])
    _ = compare_ways(Sample { section, text }, schema)
  }
}

test "the two take the same fields for points, among all the small ones" {
  set_time_limit(120s)
  schema = schema.parse(varied_schema)
  move = moves.parse(["1=1m,2m,3m"], 1, :mm, schema)[0]
  section = DataSection.new(
    Transform { scale: lengths.unscaled, move, decimals: none },
    Renumbering.new(Aliases.new(), 0),
  )
  for field in all_values(each(1..=6)) {
    text = "{" ".repeat(48)}#1=PIPE({field},1,{field});".into_bytes()
    var copier = Copier.for_stretch(section), is_taken = true
    copier.add(text, schema, _ => {}) catch _ { is_taken = false }
    expect (compare_ways(Sample { section, text }, schema) > 0) == is_taken
  }
}

// Every value that's made of exactly this many numbers, unset values and lists.
fn all_values(size: Int) -> List<Text> {
  if size == 1 { ["-1", "$", "()"] } else { all_items(size - 1).map(items => "({items})") }
}

fn all_items(size: Int) -> List<Text> {
  var found = all_values(size)
  for first_size in 1..size {
    for first in all_values(first_size) {
      found.append(all_items(size - first_size).map(rest => "{first},{rest}"))
    }
  }

  found
}

test "a tile may be full of numbers that grow" {
  schema = schema.parse(varied_schema)
  scale = lengths.scale_between(:ft, :mm) else panic("it's metric")
  section = DataSection.new(
    Transform { scale, move: none, decimals: none },
    Renumbering.new(Aliases.new(), each(99_999_998, 1 << 59)),
  )
  value = each("9,", "#1,", "{"9".repeat(60)},")
  values = value.repeat((tile.max_size - 30) / value.size)
  text = if value == "#1," { "#1=WALL_2(({values}1),1,1,1);" } else { "#1=A(({values}1),1);" }
  expect compare_ways(Sample { section, text: copy text.bytes }, schema) == text.size
}

test "a tile may be full of coordinates that grow" {
  schema = schema.parse(varied_schema)
  by = each("-9999999999999999.999999999999999", "9".repeat(200))
  move = moves.parse(["1={by}mm,0,0"], 1, :mm, schema)[0]
  section = DataSection.new(
    Transform { scale: lengths.unscaled, move, decimals: none },
    Renumbering.new(Aliases.new(), 0),
  )
  text = "#1=A(({"9,".repeat((tile.max_size - 30) / 2)}1),1);"
  expect compare_ways(Sample { section, text: copy text.bytes }, schema) == text.size
}

test "the two agree on a coordinate of any size, as far from the origin as a survey grid's" {
  schema = schema.parse(varied_schema)
  scale = lengths.scale_between(each(:mm, :m), :mm) else panic("it's metric")
  move = moves.parse(["1=-5000000.5m,0.001mm,0"], 1, :mm, schema)[0]
  section =
    DataSection.new(Transform { scale, move, decimals: none }, Renumbering.new(Aliases.new(), 0))
  whole = each("123456789012345678", "000000000999999999")
  for whole_size in 1..=18 {
    for places in 0..=17 {
      fraction = if places == 0 { "" } else { ".{"98765432109876543"[..places]}" }
      number = whole[..whole_size] + fraction
      text = "#1=A(({number},-{number}),-{number});"
      expect compare_ways(Sample { section, text: copy text.bytes }, schema) == text.size
    }
  }
}

test "the two agree where rounding adds a digit, or leaves a zero" {
  schema = schema.parse(varied_schema)
  move = each(none, moves.parse(["1=0.5mm,0,0"], 1, :mm, schema)[0])
  decimals = each(0, 7, 8, 15, 16)
  section = DataSection.new(
    Transform { scale: lengths.unscaled, move, decimals },
    Renumbering.new(Aliases.new(), 0),
  )
  for whole in ["0", "9", "9".repeat(8), "9".repeat(15), "9".repeat(16)] {
    for digit in ["0", "9"] {
      numbers = List.filled_by(18, places => "{whole}.{digit.repeat(places)}5").join(",-")
      field = "({numbers},{numbers.replace("-", "")},-{whole}.4,-0.5,-0.6)"
      text = "#1=A({field},{field});"
      expect compare_ways(Sample { section, text: copy text.bytes }, schema) == text.size
    }
  }
}

test "the fast way too declines a length that's too long before it's rounded" {
  schema = schema.parse(varied_schema)
  scale = lengths.scale_between(:mm, :m) else panic("it's metric")
  move = each(none, moves.parse(["1=1m,0,0"], 1, :m, schema)[0])
  section =
    DataSection.new(Transform { scale, move, decimals: 1 }, Renumbering.new(Aliases.new(), 0))
  text = "#1=A(0.{"1".repeat(253)},1);"
  expect compare_ways(Sample { section, text: copy text.bytes }, schema) == 0
}
