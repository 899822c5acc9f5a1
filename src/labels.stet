// What each person is called in a workshop: their name, with a number if it needs telling apart.
import unicode
import ../share/names { numbered }
import ./account
import ./state { Bars, State }

pub type Labels { by_id: Map<Text, Text> }
  // No two people have labels that read the same, and nobody's reads as "You".
  claim all_differ(@by_id)

spec fn all_differ(by_id: Map<Text, Text>) -> Bool {
  every id, label in by_id {
    reading(label) != you
      and every other_id, other in by_id { id == other_id or reading(label) != reading(other) }
  }
}

const you: Text = "you"

// Labels the members, and everyone on the workshop's bars. Those who have played come first, so
// nobody who joins takes their label, and they keep it when they leave.
pub fn in_workshop(db: State, workshop_id: Text) -> Labels {
  ids = everyone(db.bars, workshop_id, db.workshops.get(workshop_id)?.members else [])
  Labels(ids.map(id => (copy id, account.name_of(db, id))))
}

pub fn Labels.of(self, id: Str) -> Text {
  @by_id.get(id) else panic("they're in the workshop, or on one of its bars")
}

// `people` has each one's id and name. The first of any namesakes keeps the plain name.
fn Labels.new(people: [(Text, Text)]) -> Labels {
  real_names = Set.of(people.map(((_, name)) => reading(name)))
  var by_id = Map<Text, Text>(), taken = Set<Text>(), last_numbers = Map<Text, Int>()
  taken.add(you)
  for (id, name) in people {
    invariant all_differ(by_id) and taken.has(you)
    invariant every _, given in by_id { taken.has(reading(given)) }

    var label = copy name, reads_as = reading(name)
    edit number = last_numbers.get_or_insert(reads_as, 1)

    // Someone may really be called "Bo (2)" or "Bo2", and then that's theirs.
    while taken.has(reads_as) or (label != name and real_names.has(reads_as)) {
      invariant reads_as == reading(label)

      number += 1
      label = numbered(unicode.trim(name), number)
      reads_as = reading(label)
    }

    taken.add(reads_as)
    by_id[id] = label
  }

  Labels { by_id }
}

// Two names have the same reading if they have the same letters, with the same marks, and the same
// digits. Case doesn't count, and nor do the few letters and marks that are never drawn.
fn reading(name: Str) -> Text {
  var drawn = ""
  for char in name.chars {
    if not unicode.is_default_ignorable(char) { drawn.push_char(char) }
  }

  // A mark goes with the last letter, since what's between them may take up no room.
  var counted = "", follows_letter = false
  for char in unicode.name_key(drawn).chars {
    if unicode.is_letter(char) or unicode.is_digit(char) {
      counted.push_char(char)
      follows_letter = unicode.is_letter(char)
    } else if follows_letter and is_letter_mark(char) {
      counted.push_char(char)
    }
  }

  unicode.nfc(counted)
}

// The other marks are parts of symbols, such as the stroke of ≠, a keycap or a note's stem.
fn is_letter_mark(char: Char) -> Bool {
  unicode.mark_category(char) is not none
    and char is not ('\u{338}' | '\u{20d0}'..='\u{20ff}' | '\u{1d165}'..='\u{1d172}')
}

// Gives each player in the order of their first bars, and then the other members. Ties go by who
// had joined first, so starting a bar changes nothing. It reads one bar for each player, since a
// person's list of workshops may cover 200,000.
fn everyone(bars: Bars, workshop_id: Text, members: [Text]) -> List<Text> {
  var debuts = List<(Int, Int, Text)>(), last_id = ""
  loop {
    // This is the first bar of whoever has the next id.
    later = bars.all_by(it => it.player).under(workshop_id).after((workshop_id, last_id))
    ((_, number), bar) = later.limit(1).to_list().first() else break
    last_id = bar.players.filter(id => id > last_id).min() else panic("the index found one")
    seat = bar.players.find(last_id) else panic("they're on it")
    debuts.push((number, bar.joining_rank(seat), last_id))
  }

  players = debuts.sorted().map(it => copy it.2)
  players + members.filter(id => not players.has(id))
}
