// These go through a whole plants file, since that's where two names are found to be one plant.
import random
import ./plant_file { Lineage, complaint, header, parse, quoted }

fn every_char_where(is_wanted: fn(Char) -> Bool) -> List<Char> {
  var found = List<Char>()
  for code in 0..0x11_0000 {
    if Char.of(u32(code)) is some(c) and is_wanted(c) { found.push(c) }
  }

  found
}

fn is_one_plant(first: Str, second: Str) -> Bool {
  complaint("{first},,,,,,\n{second},,,,,,").starts_with("line 3: there's already a row for ")
    and complaint("{first},,,,,,\nChild,{second},,,,,") == "accepted"
}

fn are_two_plants(first: Str, second: Str) -> Bool {
  complaint("{first},,,,,,\n{second},,,,,,") == "accepted"
}

test "two names that would be printed alike are one plant" {
  (first, second) = each(("A", "A\u{200e}"), ("A", "\u{200f} a"), ("A\tx", "A\u{1}x"))
  expect complaint("{first},,,,,,\n{second},,,,,,") == "line 3: there's already a row for {second}"
  expect parse("{header}{first},,,,,,\nB,{second},,,,,").family_tree[1].mother == first
}

test "a name that would be printed as nothing is refused" {
  expect complaint("\u{200e},,,,,,") == "line 2: the name is empty"
}

test "no invisible character makes another plant, or a name by itself" {
  // The table shows a symbol for the few that would turn its text round.
  invisible = every_char_where(
    c => unicode.is_default_ignorable(c)
      and not unicode.format_table([["{c}"]], []).contains("\u{fffd}")
  )
  for c in invisible {
    expect is_one_plant("Aka", "{c} A{c}ka {c}")
    expect is_one_plant("が", "か{c}\u{3099}")
    expect complaint("{c},,,,,,") == "line 2: the name is empty"
  }
}

test "no kind or number of spaces makes another plant" {
  for space in every_char_where(c => unicode.category(c) == :space_separator) {
    expect is_one_plant("Beni hoppe", "Beni{space}hoppe")
    expect is_one_plant("Beni\u{3000}hoppe", "Beni{space}{space}hoppe")
  }
}

test "names that can be told apart are two plants" {
  (first, second) = each(("G1 1", "G11"), ("G1①", "G11"), ("が", "か"), ("A", "A\u{202e}"))
  expect complaint("{first},,,,,,\n{second},,,,,,") == "accepted"
}

// Each character that UnicodeData.txt marks <wide> or <narrow>, and then the one it's a form of.
const width_forms: List<(Text, Text)> = [
  (
    "\u{3000}！\u{ff02}＃＄％＆＇（）＊＋，－．\u{ff0f}０１２３４５６７８９：；＜＝＞？＠",
    " !\"#$%&'()*+,-./0123456789:;<=>?@",
  ),
  (
    "ＡＢＣＤＥＦＧＨＩＪＫＬＭＮＯＰＱＲＳＴＵＶＷＸＹＺ［\u{ff3c}］＾＿\u{ff40}",
    "ABCDEFGHIJKLMNOPQRSTUVWXYZ[\\]^_`",
  ),
  (
    "ａｂｃｄｅｆｇｈｉｊｋｌｍｎｏｐｑｒｓｔｕｖｗｘｙｚ\u{ff5b}｜\u{ff5d}～｟｠",
    "abcdefghijklmnopqrstuvwxyz\{|}~⦅⦆",
  ),
  (
    "｡｢｣､･ｦｧｨｩｪｫｬｭｮｯｰｱｲｳｴｵｶｷｸｹｺｻｼｽｾｿﾀ",
    "。「」、・ヲァィゥェォャュョッーアイウエオカキクケコサシスセソタ",
  ),
  (
    "ﾁﾂﾃﾄﾅﾆﾇﾈﾉﾊﾋﾌﾍﾎﾏﾐﾑﾒﾓﾔﾕﾖﾗﾘﾙﾚﾛﾜﾝﾞﾟ",
    "チツテトナニヌネノハヒフヘホマミムメモヤユヨラリルレロワン\u{3099}\u{309a}",
  ),
  (
    "\u{ffa0}ﾡﾢﾣﾤﾥﾦﾧﾨﾩﾪﾫﾬﾭﾮﾯﾰﾱﾲﾳﾴﾵﾶﾷﾸﾹﾺﾻﾼﾽﾾ",
    "\u{3164}ㄱㄲㄳㄴㄵㄶㄷㄸㄹㄺㄻㄼㄽㄾㄿㅀㅁㅂㅃㅄㅅㅆㅇㅈㅉㅊㅋㅌㅍㅎ",
  ),
  ("ￂￃￄￅￆￇￊￋￌￍￎￏￒￓￔￕￖￗￚￛￜ", "ㅏㅐㅑㅒㅓㅔㅕㅖㅗㅘㅙㅚㅛㅜㅝㅞㅟㅠㅡㅢㅣ"),
  ("￠￡￢￣￤￥￦￨￩￪￫￬￭￮", "¢£¬¯¦¥₩│←↑→↓■○"),
]

test "no full-width or half-width form makes another plant" {
  (forms, usuals) = width_forms[each(0..width_forms.size)]
  expect forms.char_count() == usuals.char_count()
  for at, form in forms.char_list() {
    (first, second) = (quoted("A{form}z"), quoted("A{usuals.char_list()[at]}z"))
    expect is_one_plant(first, second) and is_one_plant(second, first)
  }
}

test "a half-width kana with its voicing mark is the voiced kana, and not the plain one" {
  (kanas, mark, voiced) = each(
    ("ｳｶｷｸｹｺｻｼｽｾｿﾀﾁﾂﾃﾄﾊﾋﾌﾍﾎﾜｦ", "ﾞ", "ヴガギグゲゴザジズゼゾダヂヅデドバビブベボヷヺ"),
    ("ﾊﾋﾌﾍﾎ", "ﾟ", "パピプペポ"),
  )
  for at, kana in kanas.char_list() {
    expect is_one_plant("{voiced.char_list()[at]}", "{kana}{mark}")
    expect are_two_plants("{kana}", "{kana}{mark}")
  }
}

test "spellings that are canonically equivalent are one plant" {
  expect is_one_plant("\u{585a}1", "\u{fa10}1")
  for c in every_char_where(c => unicode.nfd("{c}") != "{c}") {
    // The dot below goes before most other marks, wherever it's typed.
    for name in ["A{c}z", "A{c}\u{323}z"] {
      expect is_one_plant(quoted(name), quoted(unicode.nfd(name)))
      expect is_one_plant(quoted(name), quoted(unicode.nfc(name)))
    }
  }
}

// NFKC is the usual way to ignore width, but it also makes ² a 2, and ㌔ into キロ.
test "no other likeness that Unicode knows of makes two names one" {
  for c in every_char_where(c => unicode.nfkc("{c}") != unicode.nfc("{c}")) {
    if c.is_space() or unicode.is_default_ignorable(c) { continue }

    var usual = c
    for (forms, usuals) in width_forms {
      if forms.char_list().find(c) is some(at) { usual = usuals.char_list()[at] }
    }

    likeness = unicode.nfkc("{c}")
    if unicode.name_key("A{usual}z") == unicode.name_key("A{likeness}z") { continue }
    expect are_two_plants(quoted("A{c}z"), quoted("A{likeness}z"))
  }
}

// Each of these is a different part of a name, with the ways in which it may be typed.
const name_parts: List<List<Text>> = [
  ["A", "a", "Ａ", "ａ", "Ａ\u{200b}"],
  ["\u{410}", "\u{430}"],  // a Cyrillic A
  ["É", "e\u{301}", "Ｅ\u{301}"],
  ["2", "２"],
  ["²"],
  ["②"],
  ["-", "－"],
  ["ー", "ｰ"],
  ["ヘ", "ﾍ"],
  ["ベ", "ﾍﾞ", "ヘﾞ", "ﾍ\u{3099}", "ﾍ\u{200b}ﾞ"],
  ["ペ", "ﾍﾟ"],
  ["べ"],
  [", \"", "，\u{3000}\u{ff02}", "， \u{a0}\""],
]

fn type_name(parts: [Int], edit rng: random.Rng) -> Text {
  var name = ""
  for part in parts { name.add(name_parts[part][rng.below(name_parts[part].size)]) }
  name
}

test "however names are typed, a parent finds its row and a second row is refused" (seed: u32) {
  var rng = random.new(seed)
  var text: Text = header
  var plants = List<List<Int>>()
  var tree = List<Lineage>()
  for _ in 0..30 {
    plant_parts = List.filled_by(1 + rng.below(3), _ => Int(rng.below(name_parts.size)))
    name = type_name(plant_parts, edit rng)
    is_second_row = plants.has(plant_parts)
    plants.push(plant_parts)

    (mother, father) = (rng.below(plants.size), rng.below(plants.size))
    names = [name, type_name(plants[mother], edit rng), type_name(plants[father], edit rng)]
    season = if rng.below(2) == 0 { ",,," } else { "7,2027-03-01,2027-03-02,3" }
    row = "{names.map(typed => quoted(typed)).join(",")},{season}\n"
    if is_second_row {
      expect complaint(row, text) == "line {tree.size + 2}: there's already a row for {name}"
      _ = plants.pop()
      continue
    }

    spellings = tree.map(lineage => lineage.name) + [name]
    tree.push(Lineage { name, mother: spellings[mother], father: spellings[father] })
    text.add(row)
    expect parse(text).family_tree == tree
  }
}
