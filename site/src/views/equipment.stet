// The rows for the mixer, the bench and the oven, where the bookings are made.
import icons { Icon }
import ../rules/kitchen { Station }
import ../rules/outlook { Booking }
import ../rules/slots { Stretch, clock_time }
import ../state/aim
import ../state/session
import ./loaf { LoafIcon }
import ./track { Bar, Hours }

pub view Equipment() {
  live bookings = outlook.bookings(session.game)

  <section class="equipment" aria-label="The shared equipment">
    <Hours/>
    for station in Station.all {
      <div class="timeline-row station-{station.name}" role="group" aria-label={station.label}>
        <h2><StationIcon station={station}/>{station.label}</h2>
        <div class="track">
          for booking in @bookings key (booking.batch, booking.time.start) {
            if booking.task.station == station { <Block booking={booking}/> }
          }
          if aim.batch is some(position) { <Openings position={position} station={station}/> }
        </div>
      </div>
    }
  </section>
}

view StationIcon(station: Station) {
  <span class="station-icon">
    match station {
      :mixer => <Icon name={icons.shell}/>
      :bench => <Icon name={icons.hand}/>
      :oven => <Icon name={icons.flame}/>
    }
  </span>
}

view Block(booking: Booking) {
  label = "{booking.bread.label}: {booking.task.doing} {booking.time.clock_times()}"

  <Bar time={booking.time} class="block baker-{booking.baker.name}" role="img" aria-label={label}>
    <LoafIcon bread={booking.bread}/>
    if booking.time.end - booking.time.start >= 3 { <span>{booking.bread.label}</span> }
  </Bar>
}

// A button for each slot at which the batch in hand could start its next step.
view Openings(position: Size, station: Station) {
  batch = session.game.batches.get(position) else return

  if batch.next_step()?.task.station != station { return }

  window = batch.window(session.game.kitchen, batch.starts.size)

  for start in aim.starts {
    is_doomed = not window.has(start)
    warning = if is_doomed { ", spoiling the batch" } else { "" }
    <Bar time={Stretch { start, end: start + 1 }} class="opening baker-{batch.baker.name}">
      <button
        id="start-{start}"
        class="plain"
        class.doomed={is_doomed}
        aria-label="Start at {clock_time(start)}{warning}"
        on.click={aim.book_at(start)}
      >
        if is_doomed { "×" } else { "+" }
      </button>
    </Bar>
  }
}
