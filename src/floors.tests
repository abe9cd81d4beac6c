import ./helpers { join_all }

const types = """
  shared FLOOR(name, height: z)
  shared SLAB(name, notes, east: x, top: z, bottom: z)
  shared OLD(name, height: length)
  """

// Each shared section begins with its unit. The models are called a, b and c.
fn warnings(sections: [Str], unit: Unit = :mm, chunk_size: Int = 4096) -> List<Text> {
  models = sections.map(section => "MODEL {section}DATA;END;")
  var lines = List<Text>()
  floors = join_all(models, unit, chunk_size, types).0.floors
  floors.for_each_warning(["a", "b", "c"], unit, line => lines.push(line))
  lines
}

test "each floor that isn't merged with the first of its name is warned of, in order" {
  sections = [
    "m;#1=FLOOR('G',0);#2=FLOOR('First',3.048);#3=FLOOR('G',-0.5);",
    "mm;#1=FLOOR('First',3050.0);#2=FLOOR('G',-0.0);#3=FLOOR('Roof',9);",
    "ft;#1=FLOOR('Roof',0);#2=FLOOR('First',10);#3=FLOOR('G',-0.000000000000000000001);",
  ]

  expect warnings(sections, chunk_size: each(1, 4096)) == [
    "a: FLOOR 'G' is 500 mm below the one in a",
    "b: FLOOR 'First' is 2 mm above the one in a",
    "c: FLOOR 'Roof' is 9 mm below the one in b",
    "c: FLOOR 'G' is 0.0000000000000000003048 mm below the one in a",
  ]
}

test "floors of several types are each compared with their own first" {
  expect warnings([
    "mm;#1=SLAB('A',0,0,1,0);#2=FLOOR('B',2);#3=FLOOR('A',3);",
    "mm;#1=FLOOR('A',13);#2=SLAB('A',0,0,21,0);#3=SLAB('B',0,0,32,0);",
  ]) == ["b: FLOOR 'A' is 10 mm above the one in a", "b: SLAB 'A' is 20 mm above the one in a"]
}

test "being merged with a later floor doesn't excuse one" {
  expect warnings(["m;#1=FLOOR('G',0);", "cm;#1=FLOOR('G',2);", "mm;#1=FLOOR('G',20);"], :m)
    == ["b: FLOOR 'G' is 0.02 m above the one in a", "c: FLOOR 'G' is 0.02 m above the one in a"]
}

test "a floor may be level and still not be merged" {
  (first, second) = each(("1,0,5,1", "2,0,5,1"), ("1,0,5,1", "1,0,5.0,2"), ("$,0,5,1", "$,0,5,1"))
  expect warnings(["m;#1=SLAB('G',{first});", "m;#1=SLAB('G',{second});"])
    == ["b: SLAB 'G' is level with the one in a, but isn't merged"]
}

test "the height is found past strings, comments and lists" {
  notes = each("'7,8)'", "'('''", "((1,'),'),(),2)", "/* 1, */ A")
  slab = "#1=SLAB( 'it''s (1,2' ,{notes},(1,2),"
  expect warnings(["mm;{slab}5,1);", "mm;{slab}7,0);"], chunk_size: each(1, 4096))
    == ["b: SLAB 'it''s (1,2' is 2 mm above the one in a"]
}

test "only a string and a single number in the first z field make a floor" {
  other = each(
    "FLOOR(G,%)",
    "FLOOR(('G'),%)",
    "FLOOR('G',(%))",
    "FLOOR('G',$)",
    "OLD('G',%)",
    "SLAB('G',0,0,$,%)",
  )
  expect warnings([
    "mm;#1={other.replace("%", "1")};#2=FLOOR('G',3);",
    "mm;#1={other.replace("%", "2")};#2=FLOOR('G',3);",
  ]) == []
}

test "floors are only compared if their types and their whole names agree" {
  long = "x" + "é".repeat(200)
  expect warnings([
    "mm;#1=FLOOR('G',1);#2=FLOOR('{long}1',1);",
    "mm;#1=SLAB('G',0,0,2,0);#2=FLOOR('g',2);#3=FLOOR('{long}2',2);#4=FLOOR('{long}1',4);",
  ]) == ["b: FLOOR 'x{"é".repeat(49)}...' is 3 mm above the one in a"]
}
