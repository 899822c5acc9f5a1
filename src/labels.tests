import bytes
import codec
import ./bar { Bar }

fn labels_for(names: [Text]) -> List<Text> {
  labels = Labels(List.filled_by(names.size, i => ("{i}", copy names[i])))
  List.filled_by(names.size, i => labels.of("{i}"))
}

test "namesakes are numbered, whatever their case and spaces" {
  expect labels_for(["Bo", "Ann", " bo\u{a0}", "BO"]) == ["Bo", "Ann", "bo (2)", "BO (3)"]
  expect labels_for(["Zoë Li", "ZOE\u{308}  LI", "Zoe Li"])
    == ["Zoë Li", "ZOE\u{308}  LI (2)", "Zoe Li"]
  expect labels_for(["Bo", "B\u{200b}o"]) == ["Bo", "B\u{200b}o (2)"]
}

test "names that differ only in spaces, punctuation or symbols are namesakes" {
  (first, second) = each(
    ("O'Hara", "O’Hara"),
    ("Jo Ann", "JoAnn"),
    ("Bo", "Bo!"),
    ("Bo", "Bo\u{3164}"),
    ("🔥", "🔨"),
  )

  expect labels_for([first, second]) == [first, "{second} (2)"]
}

test "names that differ in a letter, an accent or a digit aren't" {
  (first, second) = each(("Zoe", "Zoë"), ("Bo", "Bo2"), ("李", "王"), ("Bo", "B\u{43e}"))
  expect labels_for([first, second]) == [first, second]
}

test "someone called You always gets a number" {
  expect labels_for([" you "]) == ["you (2)"]
  expect labels_for(["You", "Young", "YOU"]) == ["You (2)", "Young", "YOU (3)"]
}

test "nobody is numbered into someone else's real name" {
  expect labels_for(["Bo", "Bo", "bo (2)"]) == ["Bo", "Bo (3)", "bo (2)"]
  expect labels_for(["Bo (2)", "Bo (2)", "Bo", "Bo"]) == ["Bo (2)", "Bo (2) (2)", "Bo", "Bo (3)"]
  expect labels_for(["Bo", "Bo2", "Bo"]) == ["Bo", "Bo2", "Bo (3)"]
}

const pool: List<Text> = ["Bo", "bo", " Bo ", "Bo (2)", "bo (3)", "You", "you (2)", "Ann", "Cy"]

type Choice = Int where 0 <= it < 9

test "labels all differ, and only You and a later namesake get a number" (choices: List<Choice>) {
  names = choices.map(choice => copy pool[choice])
  labels = labels_for(names)
  for i, name in names {
    plain = name.trim().lower_ascii()
    if plain == "you" or names[..i].any(it => it.trim().lower_ascii() == plain) {
      expect labels[i].starts_with("{name.trim()} (") and labels[i].ends_with(")")
    } else {
      expect labels[i] == name
    }

    expect labels.count(it => it.trim().lower_ascii() == labels[i].trim().lower_ascii()) == 1
  }
}

fn are_namesakes(first: Str, second: Str) -> Bool { labels_for([first, second])[1] != second }

test "of all characters, just the letters and digits that are drawn can set a name apart" {
  set_time_limit(2m)
  for code in 0..=0x10ffff {
    char = Char.of(code) else continue
    kind = unicode.category(char).label
    if kind is "Cn" | "Co" and code % 100 != 0 { continue }  // These are unassigned or private.
    is_drawn = not unicode.is_default_ignorable(char)
    if kind.starts_with("M") and is_drawn { continue }
    counts = is_drawn and (kind.starts_with("L") or kind == "Nd")
    expect (char, are_namesakes("Bo", "Bo{char}")) == (char, not counts)
  }
}

const real_names: List<Text> = ["Bo", "You", "Zoe\u{308}", "Jo Ann 2", "李", "\u{915}\u{93f}", "🔥"]

test "nothing else sets it apart wherever it goes, even between a letter and its accent" (
  extras: List<(u8, Char)>,
) {
  for name in real_names {
    var disguise = name.chars.list()
    for (place, char) in extras {
      if unicode.is_word_char(char) and not unicode.is_default_ignorable(char) { continue }
      disguise.insert(Int(place) % (disguise.size + 1), char)
    }

    expect are_namesakes(name, disguise.map(char => "{char}").join(""))
  }
}

test "a mark counts if it's a letter's, in any script" {
  expect not are_namesakes("\u{915}", each("\u{915}\u{93f}", "\u{915}\u{941}"))
  expect not are_namesakes("\u{e19}\u{e34}", "\u{e19}\u{e34}\u{e48}")
  expect are_namesakes(
    "Bo",
    each("\u{323}Bo", "Bo=\u{338}", "Bo #\u{fe0f}\u{20e3}", "Bo\u{a8}\u{301}"),
  )
}

// Some ids begin with others, as do the workshops'.
const ids: List<Text> = ["a", "ab", "abc", "b", "apprentice:Soot", "m1", "m10", "m2", "z"]

test "everyone on a workshop's bars is found" (deals: List<(Bool, Choice, Choice, Choice)>) {
  var db = State(), expected = List<Text>()
  for number, (is_here, first, second, third) in deals {
    players = [first, second, third].map(choice => copy ids[choice])
    db.bars.put((if is_here { "shed" } else { "sheds" }, number), Bar(players, Moment.epoch()))
    for id in players {
      if is_here and not expected.has(id) { expected.push(id) }
    }
  }

  members: List<Text> = ["new", "b"]
  expect everyone(db.bars, "shed", members) == expected + members.filter(id => not expected.has(id))
}

// The release before `opener_rank` wrote these. Ann and "z" finished the first. Then "a" joined,
// and has torched section 1 of the second.
const old_rows: List<Text> = [
  "880707380cc831373330adaecba4cd56de6243616e6e417a01006002a403380c5f1830ad00c12100000101c121000101"
    + "00c12100020201c121000302c042dba402fa1022ab0001000100010001",
  "880707380cc831373330adaecba4cd56de63416143616e6e417a01006001a103380c5f1830ad00c1153b0001c0a815a6"
    + "02fa1022ab030001000000000000000000",
]

test "bars that an earlier release saved give the same labels, and can be finished" {
  var db = State()
  for (id, name) in [("ann", "Ann"), ("z", "Bo"), ("a", "Bo")] { db.names.put(id, name) }
  for i, hex in old_rows {
    row = bytes.read_row<Bar>(codec.from_hex(hex) else panic("it's hex"))
    db.bars.put(("shed", i + 1), row else panic("it's a bar"))
  }

  labels = in_workshop(db, "shed")
  expect [labels.of("ann"), labels.of("z"), labels.of("a")] == ["Ann", "Bo", "Bo (2)"]
  var bar = db.bars.get(("shed", 2)) else panic("it was put there")
  expect bar == Bar(["a", "ann", "z"], Moment.epoch()).after(:torch(0), Moment.epoch())
  for position in [1, 2, 0, 4, 5, 3] { bar = bar.after(:quench(position), Moment.epoch()) }
  expect bar.status == :finished
}
