// The line of news under the site.
import ./dig { Dig }
import ./grid { neighbor }
import ./visit { Visit }

pub fn of_dig(visit: Visit) -> Text {
  status(visit)
    else advice(visit.game)
    else latest_find(visit.game)
    else "Dig under a find to sink it. Walk into one to shove it."
}

// Advice is no use to someone who's only watching.
pub fn of_replay(visit: Visit) -> Text {
  status(visit) else latest_find(visit.game) else "You're watching your best dig at this site."
}

// Says why the clock or the mole has stopped, if either has.
fn status(visit: Visit) -> Text? {
  game = visit.game
  if game.is_over() {
    return "That's the last find. The professor is writing it all up."
  }

  match visit.speed {
    :unstarted =>
      "You're the mole, =:>. Get 1 highest and {game.finds().size} lowest. Press an arrow to begin."
    :paused(pause) => pause.news
    :asking(exit) => exit.question
    _ if game.ground.mole is none =>
      "Caught! You're carried off in a bucket, and the dig goes on without you."
    _ if game.activity is :dazed(_) => "Oof! The roof came down on you."
    else => none
  }
}

fn advice(game: Dig) -> Text? {
  if not game.is_mole_in_danger() { return none }
  if game.ground.mole is some(spot) and neighbor(spot, :down) is none {
    return "The trowels are in your layer, and there's only bedrock below."
  }

  "The trowels are in your layer. Dig down!"
}

fn latest_find(game: Dig) -> Text? {
  latest = try game.records.last()
  "Uncovered in layer {latest.layer}: {latest.find.title}, {latest.find.date()}."
}
