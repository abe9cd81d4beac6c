import sim
import ./helpers { joined, sample_schema }
import ./lengths { Scale, Unit, unscaled }
import ./moves { Move }
import ./numbering { Aliases, Renumbering }
import ./rounding { Decimals }
import ./samples { any_move, any_sample, varied_schema }
import ./transforms { Transform }

// It has no shared definitions, and its numbers go up by `base`.
fn section_with(
  scale: Scale = unscaled,
  move: Move? = none,
  decimals: Decimals? = none,
  base: Int = 0,
) -> DataSection {
  DataSection.new(Transform { scale, move, decimals }, Renumbering.new(Aliases.new(), base))
}

fn scale_of(from: Unit, to: Unit = :mm) -> Scale {
  lengths.scale_between(from, to) else panic("it's metric")
}

fn move_by(offsets: Str, unit: Unit = :mm) -> Move? {
  moves.parse(["1={offsets}"], 1, unit, varied_schema())[0]
}

// Returns the stretch of a chunk in meters, whose numbers are to go up by 100.
fn ahead(chunk: Str) -> Text {
  section = section_with(scale_of(:m), base: 100)
  types = schema.parse(sample_schema)
  var workspace = Workspace.new(), out = Page.new()
  stretch = workspace.copy_stretch(chunk, Plan.new(section, types, TypeTable.new(types)), edit out)
  if stretch is none { "none" } else { out.bytes().utf8_lossy() }
}

test ahead {
  "a;b',$);#2=WALL($,#1,2.5,3);#3=NOTE($,$);#4=NO" => "#102=WALL($,#101,2500,3);#103=NOTE($,$);"
  "$);\n/* a */ #2=NOTE(';',$);\n#3 = NOTE"        => "\n/* a */ #102=NOTE(';',$);"
  "$);#2=NOTE($,$);#3=NOTE('a bad guess);#4="      => "none"
  "no entity ends here"                            => "none"
  "$);#2=NOTE('only one does"                      => "none"
  "$);#2=DOOR();#3="                               => "none"
}

test "entities that are only quoted aren't copied as entities" {
  lookalikes = "#7=NOTE($,#7);".repeat(12)
  entities = "#1=NOTE('{lookalikes}',#2);/*{lookalikes}*/#2=NOTE($,#1);"
  shifted = "#2=NOTE('{lookalikes}',#3);/*{lookalikes}*/#3=NOTE($,#2);"
  expect joined(
    ["MODEL m;DATA;#1=NOTE($,$);END;", "MODEL m;DATA;{entities}END;"],
    chunk_size: each(30..70),
  ) == "MODEL mm;\nDATA;\n#1=NOTE($,$);{shifted}END;\n"
}

fn notes(numbers: [Int], about: Int = 1) -> Text {
  numbers.map(number => "#{number}=NOTE('\n',#{about});\n").join("")
}

test "a number that's out of order is refused on its line, wherever the chunks end" {
  model = "MODEL m;DATA;\n{notes([1, 2, 3, 4, 5, 6, 7, 7, 8, 9, 10, 11])}END;"
  expect joined([model], chunk_size: each(40..90)) fails BadModel {
    index: 0,
    line: 16,
    problem: :number_out_of_order(7, 7),
  }
}

test "a reference past the last entity is remembered from any chunk" {
  model = "MODEL m;DATA;\n{notes([1, 2, 3, 4, 5])}{notes([6], 99)}{notes([7, 8, 9, 10, 11])}END;"
  expect joined([model], chunk_size: each(40..90)) fails BadModel {
    index: 0,
    line: 24,
    problem: :undefined(99),
  }
}

test "entities that the fast way declines are still copied, and their lines counted" {
  deep = "{"(".repeat(9)}#1{")".repeat(9)}"
  entities = List.filled_by(12, at => "#{at + 1}=NOTE('\n',{deep});\n").join("")
  size = each(90, 130, 200)
  expect joined(["MODEL m;DATA;{entities}END;"], chunk_size: size)
    == "MODEL mm;\nDATA;\n{entities}END;\n"
  expect joined(["MODEL m;DATA;{entities}?"], chunk_size: size) fails BadModel { line: 25, .. }
}

test "entities after END are refused" {
  model = "MODEL m;DATA;{notes([1, 2])}END;{notes([3, 4, 5, 6, 7, 8])}"
  expect joined([model], chunk_size: each(40..90)) fails BadModel { line: 5, .. }
}

test "no core has to wait for a chunk that was never given back" {
  start = Clock.monotonic()
  _ = joined(List.filled(40, "MODEL m;DATA;{notes([1, 2, 3, 4])}END;"), chunk_size: 30)
  expect Clock.monotonic() - start < 50ms
}

// The rest compare the fast way to copy entities with the plain one, which goes token by token.

// Returns how many bytes the fast way took.
fn compare_ways(start: DataSection, text: [u8]) -> Size {
  types = varied_schema()
  plan = Plan.new(start, types, TypeTable.new(types))
  var section = copy plan.section, workspace = Workspace.new(), out = Page.new()
  (size, lines) = workspace.copy_tiles(text, plan, edit section, edit out)
  fast = out.bytes()

  var copier = Copier.for_stretch(start), plain = List<u8>()
  copier.add(text[..size], types, bytes => plain.extend(bytes))
  expect copier.is_between_entities()
  expect fast.utf8_lossy() == plain.utf8_lossy() and fast == plain
  expect section.tally() == copier.section.tally()
  expect lines == text[..size].count(byte => byte == '\n')
  size
}

fn expect_fast_way_takes_all(section: DataSection, text: [u8]) {
  expect compare_ways(section, text) == text.size
}

test "the fast way takes ordinary entities, and agrees with the plain way" (from: Unit, to: Unit) {
  scale = lengths.scale_between(from, to) else return
  sample = any_sample(scale, each(none, any_move()), 1 + Sim.below(30))
  expect_fast_way_takes_all(sample.section, sample.text)
}

test "the two agree when lengths are rounded" (from: Unit, to: Unit, decimals: Decimals) {
  scale = lengths.scale_between(from, to) else return
  sample = any_sample(scale, each(none, any_move()), 1 + Sim.below(60), decimals)
  expect_fast_way_takes_all(sample.section, sample.text)
}

test "the two agree over many tiles and batches" (from: Unit) {
  sample = any_sample(scale_of(from), each(none, any_move()), 400)
  expect_fast_way_takes_all(sample.section, sample.text)
}

test "the fast way takes no damage that the plain way refuses" (from: Unit) {
  whole = any_sample(scale_of(from), each(none, any_move()), 3)
  for _ in 0..20 {
    var sample = copy whole
    for _ in 0..=Sim.below(2) {
      at = Sim.below(sample.text.size)
      byte = sim.one_of([sim.one_of("'/*#019.-$(),=; A_".bytes), u8(Sim.below(256))])
      if Sim.below(3) > 0 { sample.text.remove(at) }
      if Sim.below(3) > 0 { sample.text.insert(at, byte) }
    }

    _ = compare_ways(sample.section, sample.text)
  }
}

test "the two agree on any byte at any place in an entity" {
  set_time_limit(120s)
  section = section_with(scale_of(:ft), base: 7)
  whole = "#4=WALL_2(B,-1.5,(#5,'a'),$);".bytes
  at = each(0..whole.size)
  for byte in 0..256 {
    text = concat([whole[..at], [u8(byte)], whole[at..]])
    _ = compare_ways(section, text)
  }
}

test "the two take the same fields for points, among all the small ones" {
  set_time_limit(120s)
  section = section_with(move: move_by("1m,2m,3m"))
  for field in all_values(each(1..=6)) {
    text = "{" ".repeat(48)}#1=PIPE({field},1,{field});".into_bytes()
    var copier = Copier.for_stretch(section), is_taken = true
    copier.add(text, varied_schema(), _ => {}) catch _ { is_taken = false }
    expect (compare_ways(section, text) > 0) == is_taken
  }
}

// Every value that's made of exactly this many numbers, unset values and lists.
fn all_values(size: Int) -> List<Text> {
  if size == 1 { ["-1", "$", "()"] } else { all_items(size - 1).map(items => "({items})") }
}

fn all_items(size: Int) -> List<Text> {
  var found = all_values(size)
  for first_size in 1..size {
    for first in all_values(first_size) {
      found.append(all_items(size - first_size).map(rest => "{first},{rest}"))
    }
  }

  found
}

test "a tile may be full of numbers that grow" {
  section = section_with(scale_of(:ft), base: each(99_999_998, 1 << 59))
  value = each("9,", "#1,", "{"9".repeat(60)},")
  values = value.repeat((tile.max_size - 30) / value.size)
  text = if value == "#1," { "#1=WALL_2(({values}1),1,1,1);" } else { "#1=A(({values}1),1);" }
  expect_fast_way_takes_all(section, text)
}

test "a tile may be full of coordinates that grow" {
  by = each("-9999999999999999.999999999999999", "9".repeat(200))
  section = section_with(move: move_by("{by}mm,0,0"))
  text = "#1=A(({"9,".repeat((tile.max_size - 30) / 2)}1),1);"
  expect_fast_way_takes_all(section, text)
}

test "the two agree on a coordinate of any size, as far from the origin as a survey grid's" {
  section = section_with(scale_of(each(:mm, :m)), move_by("-5000000.5m,0.001mm,0"))
  whole = each("123456789012345678", "000000000999999999")
  for whole_size in 1..=18 {
    for places in 0..=17 {
      fraction = if places == 0 { "" } else { ".{"98765432109876543"[..places]}" }
      number = whole[..whole_size] + fraction
      text = "#1=A(({number},-{number}),-{number});"
      expect_fast_way_takes_all(section, text)
    }
  }
}

test "the two agree where rounding adds a digit, or leaves a zero" {
  section = section_with(move: each(none, move_by("0.5mm,0,0")), decimals: each(0, 7, 8, 15, 16))
  for whole in ["0", "9", "9".repeat(8), "9".repeat(15), "9".repeat(16)] {
    for digit in ["0", "9"] {
      numbers = List.filled_by(18, places => "{whole}.{digit.repeat(places)}5").join(",-")
      field = "({numbers},{numbers.replace("-", "")},-{whole}.4,-0.5,-0.6)"
      text = "#1=A({field},{field});"
      expect_fast_way_takes_all(section, text)
    }
  }
}

test "the fast way too declines a length that's too long before it's rounded" {
  section = section_with(scale_of(:mm, :m), each(none, move_by("1m,0,0", :m)), decimals: 1)
  text = "#1=A(0.{"1".repeat(253)},1);"
  expect compare_ways(section, text) == 0
}
