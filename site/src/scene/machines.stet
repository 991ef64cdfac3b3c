// The mixer, the bench and the oven. Each is drawn about its own middle, and stands on the floor.
import ../rules/kitchen { Job }
import ./staging { work_spot }

pub view Mixer(is_busy: Bool) {
  <g id="mixer" transform="translate({work_spot(:mixer).x} 258)" class.busy={is_busy}>
    <path d="M-42 0V-110H-20V-10H36V0Z" fill="#4d9d90"/>
    <rect x="-3" y="-104" width="6" height="18" fill="#cdd5d8"/>
    <path class="hook" d="M0-88q15 7 0 15q-14 8 3 18"/>
    <rect class="motor" x="-45" y="-134" width="76" height="34" rx="17" fill="#74c2b4"/>
    <path d="M-43-112H29" stroke="#e9f3f1" stroke-width="3"/>
    <circle class="pilot" cx="-26" cy="-122" r="4"/>
  </g>
}

// The bowl is apart from the mixer, so that it can be drawn in front of its dough.
pub view MixerBowl() {
  <g transform="translate({work_spot(:mixer).x} 258)">
    <path d="M-32-58H32Q32-16 12-14V-10H-12V-14Q-32-16-32-58Z" fill="#c3ccd1"/>
    <path
      d="M-34-58H34M-22-48Q-21-32-13-25"
      fill="none"
      stroke="#f1f5f6"
      stroke-width="4"
      stroke-linecap="round"
    />
  </g>
}

pub view Bench(is_busy: Bool) {
  <g id="bench" transform="translate({work_spot(:bench).x} 258)" class.busy={is_busy}>
    <path d="M-82 0V-40H82V0H72V-28H-72V0Z" fill="#9c6a38"/>
    <rect x="-92" y="-51" width="184" height="13" rx="3" fill="#e3bd70"/>
    <ellipse cy="-50" rx="40" ry="2.5" fill="#fffaee"/>
    <g class="flour">
      <circle cx="-30" cy="-62" r="4"/>
      <circle cx="28" cy="-68" r="5"/>
      <circle cx="-8" cy="-84" r="3"/>
      <circle cx="14" cy="-88" r="2.5"/>
    </g>
  </g>
}

pub view Oven(is_busy: Bool) {
  <g id="oven" transform="translate({work_spot(:oven).x} 258)" class.busy={is_busy}>
    <rect x="8" y="-258" width="30" height="112" fill="#33282b"/>
    <rect x="-66" y="-146" width="132" height="146" fill="#ad4f2c"/>
    <rect x="-66" y="-146" width="132" height="146" fill="url(#tiles)"/>
    <rect x="-71" y="-154" width="142" height="11" rx="3" fill="#d9b48a"/>
    <path d="M-47-57V-84a47 40 0 0 1 94 0V-57Z" fill="#2a1512" stroke="#d9b48a" stroke-width="7"/>
    <g class="heat">
      <path d="M-43-60V-84a43 36 0 0 1 86 0V-60Z" fill="#f07a1d"/>
      <circle cy="-80" r="115" fill="url(#glow)"/>
    </g>
    <rect x="-56" y="-59" width="112" height="8" rx="2" fill="#ecd0a8"/>
    <rect x="-34" y="-39" width="68" height="32" rx="5" fill="#2a1512"/>
    <g class="fire">
      <path
        d="M-26-8q-4-14 7-22q0 10 7 10q0-12 11-17q-1 12 8 16q7-3 7-10q15 10 11 23Z"
        fill="#f58a1f"
      />
      <path d="M-13-8q-1-8 6-9l6-7q1 9 8 9q6 0 5 7Z" fill="#ffdf6b"/>
    </g>
    <Cat/>
  </g>
}

// It stands in front of the equipment that one of the shop's jobs has.
pub view JobSign(job: Job) {
  <g
    class="job-sign station-{job.station.name}"
    transform="translate({work_spot(job.station).x} 258)"
  >
    <rect x="-84" y="-20" width="168" height="36" rx="7"/>
    <text y="6">{job.name}</text>
  </g>
}

view Cat() {
  <g transform="translate(-28 -154)" fill="#9a97a6">
    <path d="M-16 0Q-16-23 6-22Q27-21 26 0Z"/>
    <path d="M-32-4V-25l8 6h6l8-6V-4Q-21 4-32-4Z" fill="#b0adbb"/>
    <path d="M-29-11q3 3 5 0M-18-11q3 3 5 0" fill="none" stroke="#38281c" stroke-width="1.3"/>
    <path d="M24-3Q22 6 2 3" fill="none" stroke="#b0adbb" stroke-width="6" stroke-linecap="round"/>
  </g>
}
