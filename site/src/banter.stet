// What a rival has to say about the game so far.
import ./rules/batch { Baker }
import ./rules/game { Game }
import ./rules/outlook { Effect }
import ./rules/rival { Rival }
import ./words { bread_of }

// Each case that holds text has the name of the bread that it's about.
type Topic =
  | greeting
  | ruined_yours(Text)
  | lost_mine(Text)
  | threat(Text)
  | finished(Text)
  | working(Text)

pub fn remark(rival: Rival, game: Game, effects: [Effect]) -> Text {
  topic = topic_after(game, effects)
  match rival {
    :apprentice => apprentice_says(topic)
    :baker => baker_says(topic)
    :master => master_says(topic)
  }
}

fn topic_after(game: Game, effects: [Effect]) -> Topic {
  last = effects.last() else return :greeting

  // A loss is still on the rival's mind after it has answered, which only takes a second.
  lately = effects[max(effects.size - 2, 0)..].flat_map(effect => effect.spoiled)
  if first_bread(game, last.spoiled, :blue) is some(bread) { return :ruined_yours(bread) }
  if first_bread(game, lately, :red) is some(bread) { return :lost_mine(bread) }
  if first_bread(game, outlook.at_risk(game, :blue), :blue) is some(bread) { return :threat(bread) }

  own = effects.last_where(effect => effect.booking.baker == :red) else return :greeting
  batch = game.batches[own.booking.batch]
  if batch.is_spoiled(game.free_time) { return :lost_mine(bread_of(batch)) }
  if batch.is_booked() { :finished(bread_of(batch)) } else { :working(bread_of(batch)) }
}

fn first_bread(game: Game, positions: [Size], baker: Baker) -> Text? {
  position = try positions.first_where(it => game.batches[it].baker == baker)
  bread_of(game.batches[position])
}

fn apprentice_says(topic: Topic) -> Text {
  match topic {
    :greeting => "Morning! I’m sure there’s room for both of us."
    :ruined_yours(bread) => "Oh no, your {bread}! Is it meant to smell like that?"
    :lost_mine(bread) => "Wait. Where does my {bread} go now?"
    :threat(bread) => "Your {bread} looks a bit squashed in there."
    :finished(bread) => "I did it! The {bread} is really going in!"
    :working(bread) => "I’ll pop my {bread} here, if nobody minds."
  }
}

fn baker_says(topic: Topic) -> Text {
  match topic {
    :greeting => "Keep your elbows in, and we’ll get along."
    :ruined_yours(bread) => "Shame about the {bread}. The ducks will enjoy it."
    :lost_mine(bread) => "There goes my {bread}. I won’t forget this."
    :threat(bread) => "Nice {bread}. Pity if something got in its way."
    :finished(bread) => "That’s my {bread} out of your reach."
    :working(bread) => "Mind your back. My {bread} is coming through."
  }
}

fn master_says(topic: Topic) -> Text {
  match topic {
    :greeting => "Forty years I have had this oven to myself."
    :ruined_yours(bread) => "Your {bread} was lost three bookings ago."
    :lost_mine(bread) => "The {bread}? Bah. I never cared for it."
    :threat(bread) => "I should see to that {bread}, if I were you."
    :finished(bread) => "And so, the {bread}. Naturally."
    :working(bread) => "A good {bread} is mostly patience."
  }
}
