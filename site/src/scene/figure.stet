// A baker, standing on the floor.
import ../rules/batch { Baker }
import ../rules/rival { Rival }

pub table Mood | mouth: Literal {
  calm         | "M-4-88q4 3 8 0"
  busy         | "M-3-87h6"
  glad         | "M-6-89q6 9 12 0Z"
  glum         | "M-5-85q5-5 10 0"
}

// `rival` says whose face to draw, and is none for a person's own baker.
pub view Figure(baker: Baker, rival: Rival?, x: F64, mood: Mood) {
  size = if rival == :apprentice { 0.92 } else { 1.02 }

  <g class="figure baker-{baker.name} is-{mood.name}" transform="translate({x} 260) scale({size})">
    <g class="body">
      <path d="M-8-26V-4h-4M8-26V-4h4" class="legs"/>
      <g class="arm left">
        <path d="M-15-73l-9 22"/><circle class="skin" cx="-25" cy="-48" r="5"/>
      </g>
      <g class="arm right"><path d="M15-73l9 22"/><circle class="skin" cx="25" cy="-48" r="5"/></g>
      <path d="M-19-24Q-24-80 0-81Q24-80 19-24Z" fill="#fffaee"/>
      <path class="dyed" d="M-11-68H11V-55H20L19-20H-19L-20-55H-11ZM-10-82H10L0-71Z"/>
      <path d="M-7-45H7V-39Q0-32-7-39Z" fill="#fff" opacity="0.35"/>
      <Head rival={rival} mood={mood}/>
    </g>
  </g>
}

view Head(rival: Rival?, mood: Mood) {
  if rival == :baker {
    <path d="M-15-110Q-28-84-17-80H17Q28-84 15-110Z" fill="#5a2a17"/>
  }
  <circle class="skin" cy="-96" r="16"/>
  <path d="M-10-92h.1M10-92h.1" stroke="#e0605a" stroke-width="6" opacity="0.35"/>
  <path d="M-6-98h.1M6-98h.1" stroke="#2c1b12" stroke-width="3.6"/>
  <path
    d={mood.mouth}
    fill={if mood == :glad { "#fff" } else { "none" }}
    stroke="#4a1f14"
    stroke-width="1.6"
  />
  if rival == :master {
    <path d="M0-94q-9-2-12 3q-4 1-6-3q1 11 18 3q17 8 18-3q-2 4-6 3q-3-5-12-3" fill="#615c63"/>
  }
  if rival == :apprentice {
    <path d="M-16-108l-3 9l9-5l4 3l5-4l6 3l4-3l10 6l-3-9Z" fill="#d9731f"/>
  }
  <path d="M-15-107V-119a10 10 0 0 1 3-19a13 11 0 0 1 24 0a10 10 0 0 1 3 19V-107Z" fill="#fff"/>
  <rect class="dyed" x="-15.5" y="-112" width="31" height="6" rx="2"/>
}
