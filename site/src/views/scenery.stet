// The land, the sea and the sky behind the web. Its style sheet has each season's light and ice.
import ../rules/seasons { Season }

const coast = "M0 236C90 214 170 226 260 232C350 238 420 232 474 256C500 270 470 330 482 400C494 480 470 560 486 640C494 690 520 730 540 760H0Z"
const mountains = "M0 250V150L58 104L104 146L150 118L214 178L290 132L340 170L392 150L500 256Z"
const snowcaps = "M22 133L58 104L92 135L72 130L58 144L44 128ZM126 133L150 118L180 146L158 140L146 150ZM258 151L290 132L320 155L300 153L288 164L276 150Z"

const seabed =
  "M470 760V716C560 700 620 738 740 732C880 724 960 700 1040 672C1110 648 1160 660 1200 640V760Z"

// Each is a floe's left edge and its width. They break up from the open sea toward the shore.
const floes = [(470, 210), (676, 190), (862, 150), (1008, 200)]

pub view Scenery(season: Season) {
  <div class="scenery" data-season={season.name}>
    <div class="sun"></div>
    <svg viewBox="0 0 1200 760" preserveAspectRatio="none" aria-hidden="true">
      <defs>
        <linearGradient id="sea" x2="0" y2="1">
          <stop class="shallows" offset="0"/>
          <stop class="depths" offset="1"/>
        </linearGradient>
        <linearGradient id="aurora" x2="0" y2="1">
          <stop offset="0" stop-color="#8b6cf0" stop-opacity="0"/>
          <stop offset="1" stop-color="#5cf2b0" stop-opacity="0.6"/>
        </linearGradient>
      </defs>
      <g class="night">
        for star in 0..60 {
          <circle cx={star * 433 % 1200} cy={star * star * 37 % 220} r={0.7 + F64(star % 3) * 0.4}/>
        }
        <path fill="url(#aurora)" d="M160 -30H1220V70C1080 170 960 70 800 110S440 170 160 -30Z"/>
      </g>
      <rect y="256" width="1200" height="504" fill="url(#sea)"/>
      <path class="seabed" d={seabed}/>
      <path class="mountains" d={mountains}/>
      <path class="snowcaps" d={snowcaps}/>
      for index, (left, width) in floes key index {
        <path
          class="floe floe-{index}"
          d="M{left} 246h{width}l4 14l-10 18l-50 6l-40 -6L{left + 8} 282l-12 -20Z"
        />
      }
      <path class="land" d={coast}/>
      <path
        class="ridge"
        d="M0 420C120 380 260 440 478 372L482 400C494 480 470 560 486 640C494 690 520 730 540 760H0Z"
      />
      <path class="ridge" d="M0 600C160 640 320 540 480 590L486 640C494 690 520 730 540 760H0Z"/>
    </svg>
  </div>
}
