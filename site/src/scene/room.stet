// The bakery's walls, window and clock. The scene is 1000 wide and 280 high, and its floor is
// at 258.
import ../rules/slots { first_hour, slot_count, slot_minutes }

// `time` is in slots since the morning began.
pub view Room(time: F64) {
  dawn = time / F64(slot_count)

  <defs>
    <pattern id="tiles" width="36" height="36" patternUnits="userSpaceOnUse">
      <path d="M0 0H36M0 18H36M0 0V18M18 18V36" fill="none" stroke="#2a1a14" stroke-opacity="0.16"/>
    </pattern>
    <radialGradient id="glow">
      <stop offset="0" stop-color="#ffc76b" stop-opacity="0.55"/>
      <stop offset="1" stop-color="#ffc76b" stop-opacity="0"/>
    </radialGradient>
  </defs>
  <rect width="1000" height="280" fill="#4a3a4e"/>
  <rect width="1000" height="280" fill="#e0b183" opacity={0.85 * dawn * dawn}/>
  <rect y="162" width="1000" height="96" fill="#fff3dc" opacity="0.13"/>
  <rect y="162" width="1000" height="96" fill="url(#tiles)"/>
  <rect y="254" width="1000" height="26" fill="#46291d"/>
  <Sky dawn={dawn}/>
  <WallClock minutes={F64(first_hour * 60) + time * F64(slot_minutes)}/>
  <Lamp x={345}/>
  <Lamp x={605}/>
}

view Lamp(x: Int) {
  <g transform="translate({x} 0)">
    <circle cy="70" r="130" fill="url(#glow)"/>
    <path d="M0 0V34" stroke="#231820" stroke-width="2"/>
    <circle cy="51" r="7" fill="#fff1bf"/>
    <path d="M-20 51Q-17 31 0 31Q17 31 20 51Z" fill="#28594f"/>
  </g>
}

view Sky(dawn: F64) {
  sunrise = ((dawn - 0.4) / 0.6).clamp(0.0, 1.0)

  <defs>
    <linearGradient id="sunrise" x2="0" y2="1">
      <stop offset="0" stop-color="#8cc4ee"/>
      <stop offset="0.6" stop-color="#ffd0a0"/>
      <stop offset="1" stop-color="#ff9466"/>
    </linearGradient>
  </defs>
  <svg x="390" y="18" width="170" height="96">
    <rect width="170" height="96" fill="#151a3d"/>
    <path class="stars" d="M16 18h.1M40 36h.1M70 12h.1M96 30h.1M156 44h.1M26 52h.1M104 10h.1"/>
    <path d="M140 12a13 13 0 1 0 11 20a12 12 0 0 1-11-20" fill="#fdf0c2"/>
    <rect width="170" height="96" fill="url(#sunrise)" opacity={sunrise}/>
    <circle cx="140" cy={120.0 - 72.0 * sunrise} r="16" fill="#fff2a8"/>
    <path
      d="M0 96V72l16-13l16 13v6h14V64h8v-7h5v7h18v14l17-16l17 16h12V70l14-9l14 9v8h19V96Z"
      fill="#33294d"
    />
    <path d="M13 76h6v7h-6ZM91 79h6v7h-6Z" fill="#ffd77a"/>
  </svg>
  <path
    d="M390 18h170v96h-170ZM447 18v96M503 18v96M382 116h186"
    fill="none"
    stroke="#8a5a36"
    stroke-width="5"
  />
  <g class="shop-sign" class.open={dawn >= 1.0}>
    <path d="M458 42L475 20L492 42" fill="none" stroke="#d9c59a"/>
    <rect x="442" y="40" width="66" height="21" rx="4"/>
    <text x="475" y="55">
      if dawn >= 1.0 { "OPEN" } else { "CLOSED" }
    </text>
  </g>
}

view WallClock(minutes: F64) {
  <g transform="translate(255 58)" stroke="#38281c" stroke-linecap="round">
    <circle r="31" fill="#fdf3dc" stroke="#8a5a36" stroke-width="5"/>
    for hour in 0..12 {
      <path d="M0-25v3" transform="rotate({hour * 30})" stroke-width="1.5"/>
    }
    <path id="hour-hand" d="M0 0V-14" transform="rotate({minutes / 2.0})" stroke-width="4"/>
    <path id="minute-hand" d="M0 0V-21" transform="rotate({minutes * 6.0})" stroke-width="2.5"/>
  </g>
}
