// Everything that the town has ever dropped.

pub type Shape = coin | pot

// A negative year is BC.
pub table Find  | shape: Shape | year: Int | title: Str {
  trolley_token | :coin        | 2009      | "trolley token"
  noodle_pot    | :pot         | 1994      | "noodle pot"
  fondue_pot    | :pot         | 1974      | "fondue pot"
  sixpence      | :coin        | 1941      | "sixpence"
  chamber_pot   | :pot         | 1870      | "chamber pot"
  teapot        | :pot         | 1765      | "teapot"
  siege_coin    | :coin        | 1645      | "siege coin"
  groat         | :coin        | 1540      | "Tudor groat"
  leech_jar     | :pot         | 1349      | "leech jar"
  norman_penny  | :coin        | 1086      | "Norman penny"
  viking_penny  | :coin        | 870       | "Viking penny"
  mead_jug      | :pot         | 600       | "mead jug"
  denarius      | :coin        | 120       | "denarius"
  stater        | :coin        | -80       | "gold stater"
  beaker        | :pot         | -2300     | "beaker"
  gruel_pot     | :pot         | -3700     | "gruel pot"
}

pub fn Find.is_older_than(self, other: Find) -> Bool { @year < other.year }

pub fn Find.date(self) -> Text {
  if @year < 0 { "{-@year} BC" } else if @year < 1000 { "AD {@year}" } else { "{@year}" }
}

// Numbers a site's finds from 1, the newest, which is the order that they belong in from the top.
pub fn Find.number_among(self, finds: [Find]) -> Int {
  1 + finds.count(other => @is_older_than(other))
}

// So a player who gets the numbers in order has the dates in order.
pub proof fn numbers_follow_dates(a: Find, b: Find, finds: [Find]) {
  require finds.has(a) and finds.has(b)
  claim (a.number_among(finds) < b.number_among(finds)) == (a.year > b.year)
  claim 1 <= a.number_among(finds) <= finds.size
}

test "a site's finds are numbered from the newest" {
  site: List<Find> = [:denarius, :teapot, :beaker]
  expect site.map(find => find.number_among(site)) == [2, 1, 3]
}

test "a date says BC or AD if it could be mistaken" {
  expect [Find.beaker, :denarius, :teapot].map(find => find.date()) == ["2300 BC", "AD 120", "1765"]
  expect Find.viking_penny.date() == "AD 870" and Find.norman_penny.date() == "1086"
}

test "no two finds share a year, so no two share a number" {
  expect Set.of(Find.all.map(find => find.year)).size == Find.all.size
}
