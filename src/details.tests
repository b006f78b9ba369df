import calls { Edit, Seen }
import server/backend { fake_user }
import server/saved_state
import ../share/family { family_of }
import ./corrections
import ./families
import ./leaving
import ./roles { Role }
import ./samples { details_of }

// Each has the forms of one word that a reader can't tell apart, or that differ only in case.
const words: List<[Text; 3]> = [
  ["Abdul", "ABDUL", "abdul"],
  ["Zoe", "ZOE", "\u{ff3a}\u{ff4f}\u{ff45}"],
  ["Zo\u{eb}", "Zoe\u{308}", "ZO\u{cb}"],
  ["Sofia", "So\u{fb01}a", "sofia"],
  ["نور", "\u{fee7}\u{feee}\u{fead}", "نو\u{200d}ر"],
]

const gaps: List<Text> = [" ", "  ", "\u{a0}", "\t", "\u{202f}", " \u{200f} "]

const unseen: List<Text> = [
  "",
  " ",
  "\u{200b}",
  "\u{200e}",
  "\u{61c}",
  "\u{202b}",
  "\u{2069}",
  "\u{ad}",
]

// One way to write a word, and what's round it. Each number is counted round its list.
data Spelling { form: u8, gap: u8, before: u8, after: u8 }

fn written(name: [u8], spellings: [Spelling]) -> Text {
  var text = ""
  for i, word in name {
    Spelling { form, gap, before, after } = spellings[i]
    if i > 0 { text.add(gaps[Int(gap) % gaps.size]) }
    text.add(unseen[Int(before) % unseen.size])
    text.add(words[Int(word) % words.size][Int(form) % 3])
    text.add(unseen[Int(after) % unseen.size])
  }

  text
}

// Whether a child with the second name is refused, once one with the first is entered.
fn is_refused(first: Str, second: Str, are_in_one_application: Bool) -> Bool {
  var db = State {}, earlier = family_of(1, [:g1]), later = family_of(2, [:g1, :g2])
  earlier.children[0].name = first
  later.children[0].name = second
  contact = details_of("Farouk", [("Rima", :g1)]).contact()
  if are_in_one_application {
    later.children[1].name = first
  } else {
    db.families.put(1, earlier)
    db.save_contact(1, contact)
  }

  check_no_duplicate(db, fake_user("omar"), later, contact, fresh: [0, 1]) catch _ { return true }
  false
}

test "a child is refused as a duplicate just if its name reads the same" (
  name: [u8; 2],
  first: [Spelling; 2],
  second: [Spelling; 2],
) {
  are_in_one_application = each(false, true)
  for last_word in 0..words.size {
    other = written([name[0], u8(last_word)], second)
    expect is_refused(written(name, first), other, are_in_one_application)
      == (last_word == Int(name[1]) % words.size)
  }
}

// Each has the ways to write one letter. Any two of them make different names.
const letters: List<List<Text>> = [
  ["i", "I", "ı", "İ", "I\u{307}", "i\u{307}", "\u{ff49}"],
  ["í", "Í", "i\u{301}", "ı\u{301}"],
  ["y", "Y"],
  ["s", "S"],
  ["ş", "Ş", "s\u{327}"],
  ["a", "A"],
  ["\u{430}", "\u{410}"],  // Cyrillic
  ["-"],
  ["د", "\u{feaa}"],
  ["王"],
]

fn spelled(name: [u8], spellings: [Spelling]) -> Text {
  spaces = gaps + ["", "", "\u{3000}"]
  var text = ""
  for i, letter in name {
    Spelling { form, gap, before, after } = spellings[i]
    forms = letters[Int(letter) % letters.size]
    text.add(spaces[Int(gap) % spaces.size])
    text.add(unseen[Int(before) % unseen.size])
    text.add(forms[Int(form) % forms.size])
    text.add(unseen[Int(after) % unseen.size])
  }

  text
}

test "two children or two accounts have one name just if it has the same letters" (
  name: [u8; 3],
  first: [Spelling; 3],
  second: [Spelling; 3],
) {
  (earlier, at) = (spelled(name, first), each(0..3))
  var db = State {}, changed = copy name
  db.names.put("ann", earlier)
  for letter in 0..letters.size {
    changed[at] = u8(letter)
    (later, is_one_name) = (spelled(changed, second), letter == Int(name[at]) % letters.size)
    expect is_refused(earlier, later, false) == is_one_name
    expect is_refused(earlier, later, true) == is_one_name
    expect db.is_name_taken(later, "bo") == is_one_name
  }
}

test "spaces and the dot on an i don't make another name, but other accents and spellings do" {
  (first, second, is_one_name) = each(
    ("عبد الله", "عبدالله", true),
    ("王 伟", "王伟", true),
    ("Işık", "IŞIK", true),
    ("İpek", "ipek", true),
    ("Sıla", "Sila", true),
    ("Zoe", "Zoë", false),
    ("Abdul-Rahman", "Abdul Rahman", false),
    ("Ali", "Aly", false),
    ("Ali", "\u{410}li", false),
  )
  are_in_one_application = each(false, true)
  expect is_refused(first, second, are_in_one_application) == is_one_name
}

test "an email address is the same in any case" {
  var db = State {}, contact = details_of("Farouk", [("Rima", :g1)]).contact()
  db.families.put(1, family_of(1, [:g1]))
  db.save_contact(1, contact)
  contact.email = Email.read("FAROUK@Example.org") else panic("that's an address")
  expect check_no_duplicate(db, fake_user("omar"), family_of(2, [:g1]), contact, fresh: [0]) fails _
}

// ## Pairs that are already saved

// Işık is in the first application twice, and Abdul Rahman is in both. They have one address.
fn saved_with_pairs() -> State {
  var db = State {}
  applications: List<List<Text>> = [["Işık", "IŞIK", "Abdul Rahman"], ["Abdulrahman"]]
  for i, names in applications {
    var family = family_of(i + 1, names.map(_ => Grade.g1), accepts_partial: true)
    for at, name in names { family.children[at].name = name }
    db.families.put(i + 1, family)
    db.save_contact(i + 1, details_of("Farouk", [("Rima", :g1)]).contact())
  }

  db
}

fn registrar_tx() -> saved_state.Tx {
  saved_state.fake_tx("rita", Moment.epoch(), Role.registrar.rank())
}

fn mend(edit db: State, number: Int, change: fn(edit Details)) {
  seen = families.one(fake_user("rita"), Moment.epoch(), db, number).details
  var typed = copy seen, tx = registrar_tx()
  change(edit typed)
  _ = corrections.save(fake_user("rita"), edit db, edit tx, number, Edit.of(seen, typed))
}

test "applications with a saved duplicate can be corrected, and mended one name at a time" {
  var db = saved_with_pairs()
  for number in 1..=2 {
    mend(edit db, number, it => { it.phone = "050 123" })
    mend(edit db, number, it => { it.children[0].grade = :g2 })
  }

  mend(edit db, 1, it => { _ = it.children.remove(1) })
  mend(edit db, each(1, 2), it => { it.children[it.children.size - 1].name = "Abdul Karim" })
  expect db.history.size() == 6
}

test "a saved duplicate who is waiting can be removed once the other entry has accepted" {
  var db = saved_with_pairs()
  mend(edit db, 1, it => { _ = it.children.pop() })
  _ = db.families.update(1, it => { it.children[0].status = :accepted })
  mend(edit db, 1, it => { _ = it.children.pop() })
  expect db.families.get(1)?.children.map(it => it.status) == some([:accepted, :withdrawn])
}

test "a saved duplicate doesn't let a new duplicate in" {
  var db = saved_with_pairs()
  expect mend(edit db, 1, it => { it.children[0].name = "Işik" }) fails calls.CallError(e)
    and e.message == "IŞIK is in this family twice."
  expect mend(edit db, 2, it => it.children.push(ChildDetails {
    id: 9,
    name: "işik",
    grade: :g1,
  })) fails calls.CallError(e)
    and e.message == "işik is already in application 1, with this email address."

  // Once the applications have two addresses, they can't go back to one.
  (shared, other) = (details_of("Farouk", [("Rima", :g1)]), details_of("Other", [("Rima", :g1)]))
  mend(edit db, 2, it => { it.email = other.email })
  expect mend(edit db, 2, it => { it.email = shared.email }) fails calls.CallError(e)
    and e.message == "Abdulrahman is already in application 1, with this email address."
}

test "either application with a saved duplicate can be withdrawn, and that child isn't put back" {
  var db = saved_with_pairs(), tx = registrar_tx()
  (rita, (number, child_id)) = (fake_user("rita"), each((1, u32(2)), (2, u32(0))))
  leaving.withdraw(rita, edit db, edit tx, Seen.of(access.family(db, rita, number).version()))
  seen = Seen.of(access.family(db, rita, number).version())
  expect leaving.put_back(rita, edit db, edit tx, seen, [child_id]) fails calls.CallError(e)
    and e.message.contains("is already in application {3 - number}")
}
