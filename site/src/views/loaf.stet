// A drawing of each bread. It stands on the origin, and is at most 48 wide and 32 high.
import ../rules/recipes { Bread }

pub view LoafIcon(bread: Bread) {
  <svg class="loaf-icon" viewBox="-25 -33 50 36" aria-hidden="true"><Loaf bread={bread}/></svg>
}

pub view Loaf(bread: Bread) {
  <g class="loaf">
    match bread {
      :pita => <g>
        <ellipse cy="-12" rx="20" ry="11" fill="#f3d9a2"/>
        <path class="crease" d="M-11-13h3M-2-17h4M8-12h4M-3-8h3"/>
      </g>
      :pretzel => <Pretzel/>
      :soda => <g>
        <path d="M-19-3C-22-32 22-32 19-3Q0 2-19-3Z" fill="#dcb574"/>
        <path class="crease" d="M-12-15Q0-20 12-15M0-24V-7"/>
      </g>
      :focaccia => <g>
        <path d="M-22-9L-15-23H17L22-9V-1H-22Z" fill="#eabb58"/>
        <path d="M-22-9H22" fill="none"/>
        <path d="M-12-14l3-2M0-19l3 1M9-13l3-2" stroke="#4c7a2c" stroke-width="2.5"/>
        <path d="M-8-19h.1M-1-13h.1M11-19h.1" stroke="#c2381f" stroke-width="4"/>
      </g>
      :bagel => <g>
        <path
          d="M-18-14a18 14 0 1 0 36 0a18 14 0 1 0-36 0M-6-15a6 4 0 1 1 12 0a6 4 0 1 1-12 0"
          fill="#dd9d4a"
        />
        <path class="score" d="M-12-17l1-1M-4-23h1M7-22l1 1M12-13v1M3-6h1M-9-8l1 1"/>
      </g>
      :baguette => <g transform="rotate(-24 0 -14)">
        <rect x="-25" y="-20" width="50" height="12" rx="6" fill="#e2a247"/>
        <path class="score" d="M-17-12l6-4M-7-12l6-4M3-12l6-4M13-12l5-4"/>
      </g>
      :brioche => <g>
        <circle cy="-25" r="6" fill="#d98728"/>
        <path d="M-18-12C-18-27 18-27 18-12Z" fill="#d98728"/>
        <path d="M-17-12H17L12 0H-12ZM-8-12L-6 0M0-12V0M8-12L6 0" fill="#f4cb72"/>
      </g>
      :ciabatta => <g>
        <path d="M-22-6Q-24-21-10-21Q2-19 12-22Q24-21 22-6Q20 0 0-1Q-20 0-22-6Z" fill="#d9b072"/>
        <path class="score" d="M-15-14h9M0-15h3M8-16h7M-7-9h14"/>
      </g>
      :rye => <g>
        <path d="M-22-5C-24-30 24-30 22-5Q0 4-22-5Z" fill="#80492a"/>
        <path class="score" d="M-13-9l5-9M-3-9l5-10M7-9l5-8"/>
      </g>
      :challah => <g fill="#d88a2e">
        <ellipse cx="17" cy="-11" rx="6" ry="7"/>
        <ellipse cx="-17" cy="-11" rx="6" ry="7"/>
        for x in [-10, 0, 10] {
          <ellipse rx="9" ry="5.5" transform="translate({x} -7) rotate(-35)"/>
          <ellipse rx="9" ry="5.5" transform="translate({x} -17) rotate(35)" fill="#eaa947"/>
        }
      </g>
      :croissant => <g fill="#e9a53f">
        <path d="M-14-20Q-26-12-21-1Q-14-3-8-10ZM14-20Q26-12 21-1Q14-3 8-10Z"/>
        <path d="M-5-26Q-16-26-18-16L-6-6ZM5-26Q16-26 18-16L6-6Z"/>
        <path d="M-9-26Q0-32 9-26L5-7Q0-4-5-7Z" fill="#f3bd5c"/>
      </g>
      :sourdough => <g>
        <path d="M-21-5C-24-38 24-38 21-5Q0 4-21-5Z" fill="#bd7533"/>
        <path class="score" d="M-13-16Q-2-28 13-19M-8-9l3-5M0-9l2-7M8-9l1-5"/>
      </g>
    }
  </g>
}

const pretzel_knot = "M12-4L-3-20C-10-33-24-24-18-12C-12 0 12 0 18-12C24-24 10-33 3-20L-12-4"

view Pretzel() {
  <path d={pretzel_knot} fill="none" stroke-width="7.5"/>
  <path d={pretzel_knot} fill="none" stroke="#b5651f" stroke-width="5"/>
  <path class="score" d="M-17-21h.1M-10-26h.1M11-26h.1M18-17h.1M0-3h.1"/>
}
