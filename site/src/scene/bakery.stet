// The picture of the bakery.
import ../rules/batch { Baker }
import ../state/session
import ./figure { Figure, Mood }
import ./machines { Bench, Mixer, MixerBowl, Oven, work_spot }
import ./room { Room }

pub view Bakery() {
  <svg class="scene" viewBox="0 0 1000 280" role="img" aria-label="The bakery">
    <Room time={0.0}/>
    <Mixer is_busy={false}/>
    <Oven is_busy={false}/>
    for baker in Baker.all {
      rival = if baker == :red { session.round.rival } else { none }
      x = work_spot(:bench).x + if baker == :blue { -52.0 } else { 52.0 }
      <Figure baker={baker} rival={rival} x={x} mood={mood_after_last_move(baker)}/>
    }
    <Bench is_busy={false}/>
    <MixerBowl/>
  </svg>
}

fn mood_after_last_move(baker: Baker) -> Mood {
  effect = session.effects.last() else return :calm
  if effect.spoiled.is_empty() { return :calm }
  if effect.spoiled.any(lost => session.game.batches[lost].baker == baker) { :glum } else { :glad }
}
