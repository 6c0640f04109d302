import random

// The spellings in a row are one character, and no two rows are. Accents are typed both ways.
table Character | spellings: Str {
  i             | "i I ı İ I\u{307} i\u{307}"
  i_acute       | "í Í i\u{301} ı\u{301} İ\u{301}"
  i_dot_below   | "ị Ị ı\u{323} İ\u{323} I\u{323}\u{307}"
  i_two_accents | "í\u{307} I\u{301}\u{307}"
  z             | "z Z"
  z_dot         | "ż Ż z\u{307}"
  apostrophe    | "' ’ ‘ ʼ"
  backtick      | "`"
  dash          | "- \u{2010} \u{2011} \u{2012} \u{2013} \u{2014} \u{2015} \u{2212}"
  underscore    | "_"
}

fn spelled(name: [Character], edit chance: random.Rng) -> Text {
  var text = ""
  for character in name {
    spellings = character.spellings.words().list()
    text.add(spellings[chance.below(spellings.size)])
  }

  text
}

test "two names are one variety just if they have the same characters, however each is typed" (
  start: List<Character>,
  ours: Character,
  end: List<Character>,
  seed: u32,
) {
  var chance = random.new(seed)
  key = variety_key(spelled(start + [ours] + end, edit chance))
  for theirs in Character.all {
    expect (variety_key(spelled(start + [theirs] + end, edit chance)) == key) == (theirs == ours)
  }
}

test "nothing else in Unicode passes for an i, an apostrophe or a dash" {
  set_time_limit(2m)
  for character in [Character.i, :apostrophe, :dash] {
    listed = character.spellings.words().list().filter(it => it.char_count() == 1)
    key = variety_key(listed[0])
    var found = List<Text>()
    for code in 0..0x20000 {
      text: Text = "{Char.of(code) else continue}"
      if variety_key(text) == key { found.push(text) }
    }

    expect found == listed.map(it => Text(it)).sorted()
  }
}
