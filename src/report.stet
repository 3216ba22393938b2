// The diggers' report. They trust that deeper is older, and explain away whatever that leads to.
import ./finds { Find }
import ./records { Record, penalty }

// What the history says of one find. `aside` is how they explain a find that's under an older one.
pub data Paragraph { record: Record, story: Text, aside: Text? }

// `people` made the find, `event` is what it's evidence of, and `legacy` is what they handed down.
data Lore { people: Str, event: Str, legacy: Str }

fn lore_of(find: Find) -> Lore {
  (people, event, legacy) = match find {
    :trolley_token => ("the shoppers", "a superstore opened on the ring road", "loyalty cards")
    :noodle_pot => ("the students", "students took over the High Street", "instant noodles")
    :fondue_pot => ("the suburbanites", "the whole town went mad for fondue", "flared trousers")
    :sixpence => ("the Home Guard", "the Home Guard dug up the green", "powdered egg")
    :chamber_pot => ("the Victorians", "the Victorians brought the railway", "steam trains")
    :teapot => ("the Georgians", "the Georgians took up tea and gossip", "enormous wigs")
    :siege_coin => ("the Roundheads", "the Roundheads besieged the castle", "banning Christmas")
    :groat => ("the Tudors", "Henry VIII closed the abbey", "divorce")
    :leech_jar => ("the plague doctors", "the Black Death came to market", "leeches")
    :norman_penny => ("the Normans", "the Normans counted all the pigs", "paperwork")
    :viking_penny => ("the Vikings", "the Vikings burned the place down", "pillage")
    :mead_jug => ("the Saxons", "the Saxons threw a very long feast", "mead")
    :denarius => ("the Romans", "the Romans built the baths", "straight roads")
    :stater => ("the druids", "the druids held court in the oaks", "mistletoe")
    :beaker => ("the Beaker folk", "the Beaker folk raised a stone circle", "warm beer")
    :gruel_pot => ("the first farmers", "somebody invented farming", "gruel")
  }

  Lore { people, event, legacy }
}

// Tells the town's history from the top down, which the diggers take to be from the latest back.
pub fn history(records: [Record]) -> List<Paragraph> {
  claim result.size == records.size
  claim every i in 0..records.size { result[i].record == records[i] }

  // They explain away just those finds that are under an older one.
  claim every paragraph in result {
    (paragraph.aside is not none) == any upper in records {
      upper.layer < paragraph.record.layer and upper.find.year < paragraph.record.find.year
    }
  }

  List.filled_by(records.size, i => Paragraph {
    record: records[i],
    story: "{opening(records, i)} {lore_of(records[i].find).event}.",
    aside: aside(records, i),
  })
}

const going_back: List<Text> = ["Before that,", "Earlier still,", "Further back,", "Long before,"]

fn opening(records: [Record], index: Size) -> Str {
  if index == 0 { return "Most recently," }
  if records[index].layer == records[index - 1].layer { return "That same afternoon," }
  if index == records.size - 1 { return "It all began when" }
  going_back[(index - 1) % going_back.size]
}

// Of the older finds above this one, the nearest gets the credit, so that the asides vary.
fn aside(records: [Record], index: Size) -> Text? {
  record = records[index]
  heir = try records.last_where(upper => upper.contradicts(record))
  people = lore_of(heir.find).people
  legacy = lore_of(record.find).legacy
  match index % 4 {
    0 => "No wonder {people} grew up tired of {legacy}."
    1 => "That's where {people} got the idea of {legacy}."
    2 => "To {people}, {legacy} must have seemed quaint."
    else => "Sadly, {people} lost the secret of {legacy}."
  }
}

pub table Verdict | text: Str {
  flawless        | "A textbook dig. Nobody will ever suspect the mole."
  crowded         | "Nothing is upside down, though history seems to have come in bursts."
  doubtful        | "The county journal prints it, with a nervous footnote."
  muddled         | "The museum is quietly rewriting its labels."
  absurd          | "The professor has been offered a television series about aliens."
}

pub fn verdict(records: [Record]) -> Verdict {
  // The best verdict is for a dig in which every find is strictly below all the newer ones.
  claim (result is :flawless)
    == (penalty(records) == 0 and every i in 0..records.size {
      every j in 0..i { records[i].layer != records[j].layer }
    })

  claim (result is :flawless | :crowded) == (penalty(records) == 0)
  claim (result is :doubtful) == (1 <= penalty(records) < 3)
  claim (result is :absurd) == (penalty(records) >= 7)

  has_shared_layer = Set.of(records.map(record => record.layer)).size < records.size
  match penalty(records) {
    0 => if has_shared_layer { :crowded } else { :flawless }
    1..=2 => :doubtful
    3..=6 => :muddled
    else => :absurd
  }
}
