// The rows for the mixer, the bench and the oven, where the bookings are made.
import ../rules/equipment { Station }
import ../rules/game { Move }
import ../rules/kitchen { Job }
import ../rules/outlook { Booking }
import ../rules/slots { Slot, Stretch, clock_time }
import ../state/aim
import ../state/playback
import ../state/session
import ./loaf { LoafIcon }
import ./station_icon { StationIcon }
import ./track { Bar, Hours }

pub view Equipment() {
  live bookings = outlook.bookings(session.game)
  live latest = if playback.has_begun { none } else { session.effects.last()?.booking }

  <section class="equipment" aria-label="The shared equipment">
    <Hours/>
    for station in Station.all {
      jobs = session.game.kitchen.jobs().filter(job => job.station == station)
      <div class="timeline-row station-{station.name}" role="group" aria-label={station.label}>
        <h2><span class="station-icon"><StationIcon station={station}/></span>{station.label}</h2>
        for job in jobs key job.start {
          <p class="job-key" class.brief={job.length == 1} aria-hidden="true">{job.name}</p>
        }
        <div class="track">
          for job in jobs key job.start { <JobBlock job={job}/> }
          for booking in @bookings key (booking.batch, booking.time.start) {
            if booking.task.station == station {
              <Block booking={booking} class.latest={@latest == booking}/>
            }
          }
          if aim.batch is some(position) {
            <Openings key={position} position={position} station={station}/>
          }
          if aim.trial?.effect.booking is some(booking) and booking.task.station == station {
            <Block booking={booking} class="trial"/>
          }
        </div>
      </div>
    }
  </section>
}

view Block(booking: Booking, ...div) {
  label = "{booking.bread.label}: {booking.task.doing} {booking.time.clock_times()}"

  <Bar
    time={booking.time}
    class="block baker-{booking.baker.name}"
    role="img"
    aria-label={label}
    ...
  >
    <LoafIcon bread={booking.bread}/>
    if booking.time.end - booking.time.start >= 3 { <span>{booking.bread.label}</span> }
  </Bar>
}

view JobBlock(job: Job) {
  <Bar
    time={job.time()}
    class="job"
    class.brief={job.length == 1}
    role="img"
    aria-label="{job.name}: the shop’s job {job.time().clock_times()}"
  >
    <span>{job.name}</span>
  </Bar>
}

// A button for each slot at which the batch in hand could start its next step.
view Openings(position: Size, station: Station) {
  batch = session.game.batches.get(position) else return

  if batch.next_step()?.task.station != station { return }

  for start in aim.starts {
    <Bar time={Stretch { start, end: start + 1 }} class="opening baker-{batch.baker.name}">
      <StartButton
        start={start}
        is_doomed={outlook.gives_up(session.game, Move { batch: position, start })}
      />
    </Bar>
  }
}

// A mouse tries a start by pointing, and books it by clicking. A finger can't point, so its tap
// only tries the start. Pointing takes a move, since a resting pointer also enters any button that
// appears or scrolls under it.
view StartButton(start: Slot, is_doomed: Bool) {
  var is_touched = false

  // A start can appear between the two clicks of a double click, such as one on Next morning.
  fn press(click: PointerEvent) {
    aim.try_start(start)
    if not @is_touched and click.click_count <= 1 { aim.confirm() }
    @is_touched = false
  }

  // The pointer may be trying another start than the one with the focus. A key books what's shown.
  fn book_shown(key: KeyEvent) {
    key.prevent_default()
    if aim.trial is none { aim.try_start(start) } else { aim.confirm() }
  }

  warning = if is_doomed { ", spoiling the batch" } else { "" }

  <button
    id="start-{start}"
    class="plain"
    class.doomed={is_doomed}
    aria-label="Start at {clock_time(start)}{warning}"
    on.pointermove={if not event.touch { aim.point_at(start) }}
    on.pointerleave={if not event.touch { aim.point_away() }}
    on.pointerdown={@is_touched = event.touch}
    on.focus={aim.try_start(start)}
    on.keydown={if event.key is "Enter" | " " { book_shown(event) }}
    on.click={press(event)}
  >
    if is_doomed { "×" } else { "+" }
  </button>
}
