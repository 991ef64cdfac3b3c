// The picture of the bakery, which stands still until the morning is played.
import ../rules/batch { Baker }
import ../rules/equipment { Station }
import ../rules/outlook
import ../rules/slots { clock_time }
import ../state/playback
import ../state/session
import ./figure { Figure, Mood }
import ./machines { Bench, JobSign, Mixer, MixerBowl, Oven }
import ./racks { Batches, Rack }
import ./room { Room }
import ./staging

live bookings = outlook.bookings(session.game)

live under_way = @bookings.filter(
  booking => playback.has_begun and booking.time.start <= playback.slot < booking.time.end
)

live jobs_under_way = session.game.kitchen.jobs()
  .filter(job => playback.has_begun and job.start <= playback.slot < job.time().end)

pub view Bakery() {
  <svg
    class="scene"
    class.paused={playback.has_begun and not playback.is_playing}
    viewBox="0 0 1000 280"
    role="img"
    aria-label="The bakery at {clock_time(playback.slot)}"
  >
    <Room time={playback.time}/>
    <Mixer is_busy={is_busy(:mixer)}/>
    <Oven is_busy={is_busy(:oven)}/>
    for baker in Baker.all {
      <Rack baker={baker}/>
      <Figure
        baker={baker}
        rival={if baker == :red { session.morning.rival } else { none }}
        x={staging.baker_x(baker, @bookings, playback.time)}
        mood={mood_of(baker)}
      />
    }
    <Bench is_busy={is_busy(:bench)}/>
    for baker in Baker.all { <Batches baker={baker}/> }
    <MixerBowl/>
    for job in @jobs_under_way key job.station { <JobSign job={job}/> }
  </svg>
}

fn is_busy(station: Station) -> Bool {
  @under_way.any(booking => booking.task.station == station)
    or @jobs_under_way.any(job => job.station == station)
}

fn mood_of(baker: Baker) -> Mood {
  if not playback.has_begun { return mood_after_last_move(baker) }
  if @under_way.any(booking => booking.baker == baker and booking.task != :bake) { return :busy }
  if not playback.is_over { return :calm }
  if session.game.loaves(baker) < session.game.loaves(baker.other()) { :glum } else { :glad }
}

fn mood_after_last_move(baker: Baker) -> Mood {
  effect = session.effects.last() else return :calm
  if effect.spoiled.is_empty() { return :calm }
  if effect.spoiled.any(lost => session.game.batches[lost].baker == baker) { :glum } else { :glad }
}
