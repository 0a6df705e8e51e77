// A drawing of each thing, centered on the origin and about 60 across.
import ../rules/things { Thing }

pub view Badge(thing: Thing) {
  <svg class="art prop" viewBox="-36 -36 72 72" aria-hidden="true"><Prop thing={thing}/></svg>
}

pub view Prop(thing: Thing) {
  <g data-thing={thing.name}>
    match thing {
      :planks => {
        <path class="brown" d="M-31 12l60-6 2 15-60 6z"/>
        <path class="tan" d="M-32 -2l58-22 5 14-58 22z"/>
        <path class="thin" d="M-18 0l18-7M10 -10l10-4M-6 17l22-2"/>
      }
      :magnet => {
        <path class="red" d="M-26 26V-2a26 26 0 0 1 52 0V26H9V-2a9 9 0 0 0-18 0V26z"/>
        <path class="white" d="M-26 13h17v14h-17zM9 13h17v14H9z"/>
      }
      :shovel => <g transform="rotate(35)">
        <path class="brown" d="M-3 8v-34h-7v-8h20v8H3V8z"/>
        <path class="yellow" d="M-13 6h26v14q-3 11-13 16q-10-5-13-16z"/>
      </g>
      :rope => {
        <ellipse class="tan" rx="27" ry="22"/>
        <path class="thin" d="M-19 0a19 15 0 1 1 19 15q-12-2-12-14a12 9 0 0 1 23-1q0 7-10 7"/>
        <path class="tan" d="M-6 21q20 0 34-2l3 8q-20 4-37-6z"/>
      }
      :melons => {
        <circle class="green" cx="-7" cy="-4" r="23"/>
        <path class="thin" d="M-9 -27q-18 22 0 46M-5 -27q16 22 0 46"/>
        <path class="green" d="M-10 8h42a21 21 0 0 1-42 0z"/>
        <path class="red thin" d="M-4 8h30a15 15 0 0 1-30 0zM5 13v2M11 16v2M17 13v2"/>
      }
      :compass => {
        <circle cy="-26" r="6"/>
        <circle class="yellow" cy="3" r="26"/>
        <circle class="white thin" cy="3" r="19"/>
        <path class="red thin" d="M10 -11L5 6l-10-6z"/>
        <path class="blue thin" d="M-10 17L5 6l-10-6z"/>
      }
      :cake => {
        <path class="pink" d="M-28 28V10h56v18zM-11 -6v-14h22v14z"/>
        <path class="white" d="M-20 10V-6h40v16z"/>
        <path class="thin" d="M-28 15q7 9 14 0q7 9 14 0q7 9 14 0q7 9 14 0"/>
        <circle class="red" cy="-26" r="5"/>
      }
      :baguette => <g transform="rotate(-40)">
        <rect class="orange" x="-39" y="-9" width="78" height="18" rx="9"/>
        <path class="thin" d="M-24 -8l6 10M-10 -8l6 10M4 -8l6 10M18 -8l6 10"/>
      </g>
      :permit => {
        <path class="white" d="M-22 -28h34l10 10v46h-44z"/>
        <path class="thin" d="M-14 -17h20M-14 -8h28M-14 1h14"/>
        <path class="red thin" d="M4 20l-2 13 7-4 7 4-2-13a9 9 0 1 0-10 0z"/>
      }
      :fireworks => <g transform="rotate(30)">
        <path d="M-4 16v20M4 16q10 6 4 14"/>
        <path class="red" d="M-10 -14h20v32h-20z"/>
        <path class="white thin" d="M-10 0l20-7v9l-20 7z"/>
        <path class="yellow" d="M-16 -14L0 -36l16 22z"/>
      </g>
      :engine_lore => <g transform="rotate(40)">
        <path
          class="gray"
          d="M-6 -33v14H6v-14a16 16 0 0 1 0 28v33a6 6 0 0 1-12 0V-5a16 16 0 0 1 0-28z"
        />
      </g>
      :parasol => {
        <path d="M0 -32V24q0 7-6 7t-6-7"/>
        <path class="pink" d="M-31 2q3-28 31-28T31 2q-10-7-20 0q-11-7-22 0q-10-7-20 0z"/>
        <path class="white thin" d="M0 -26Q12 -16 11 2q-11-7-22 0Q-12 -16 0 -26z"/>
      }
      :camel_talk => {
        <path class="white" d="M-31 -27h62v46H-6l-16 12 2-12h-11z"/>
        <path
          class="tan thin"
          d="M-20 12V-4q5-18 11-4q6-14 11 2q7 2 7-13h8l6 6-8 1q0 15-11 15v9h-4V4h-16v8z"
        />
      }
      :atlas => {
        <path class="white" d="M-22 18h44v11h-44z"/>
        <path class="blue" d="M-24 27v-55h48v49h-42z"/>
        <path class="yellow thin" d="M0 -18a14 14 0 1 0 .1 0q-12 14 0 28q12-14 0-28M-14 -4h28"/>
      }
      :costumes => {
        <path class="white" d="M0 -12q-4-22 22-20q-4 14-22 20z"/>
        <path class="blue" d="M-33 10q12-4 17-18q16-16 32 0q5 14 17 18z"/>
        <circle class="yellow thin" cy="-2" r="6"/>
        <path class="dark thin" d="M0 19q-10 2-22-2q6 15 22 7q16 8 22-7q-12 4-22 2z"/>
      }
      :tuba => {
        <path
          class="yellow"
          d="M-4 -24Q8 -12 8 8q0 8-9 8t-9-8V-4h-12V10q0 20 21 20T22 8q0-20 10-32z"
        />
        <ellipse class="orange" cx="14" cy="-25" rx="18" ry="6"/>
        <path d="M-10 4H8M-4 4v-9M2 4v-9M-16 -4v-8h-12"/>
      }
      :gossip => {
        <path class="pink" d="M-4 -4h36v26h-6l2 10-12-10H-4z"/>
        <path class="white" d="M-32 -28h44V4h-24l-14 11 2-11h-8z"/>
        <path d="M-20 -21v11m0 6v.1M-10 -19q11-6 10 3l-5 6m0 6v.1M22 2v8m0 6v.1"/>
      }
      :ice => {
        <path class="frost" d="M-27 -12l14-14h40v38L13 27h-40z"/>
        <path class="thin" d="M-27 -12h40l14-14M13 -12v39M-19 6l10-10M-17 15l17-17"/>
      }
      :goat => {
        <path d="M-20 12v17M-11 12v17M3 12v17M11 12v17M15 -22q-3-11-13-9M25 -6v8"/>
        <path
          class="white"
          d="M-24 -4l-6-9 12 6H6l4-9-9-1 14-6q9 0 16 14l-13 4q0 21-10 21h-24q-10-2-8-20z"
        />
        <path class="eyes" d="M20 -15v.1"/>
      }
      :grandpa => {
        <path class="purple" d="M-24 30q0-22 20-22t20 22z"/>
        <circle class="skin-mid" cx="-4" cy="-8" r="17"/>
        <path class="white thin" d="M-21 -5q17 8 34 0q0 18-17 28q-17-10-17-28z"/>
        <path class="thin" d="M-14 -11q4 4 7 0M0 -11q4 4 7 0M18 -30h11l-11 11h11"/>
      }
      :penguin => {
        <path class="dark" d="M-14 -12q0-19 14-19t14 19l13 22-10-3q2 21-17 21T-17 7l-10 3z"/>
        <path class="white bare" d="M0 -19q10-9 10 5q10 40-10 40t-10-40q0-14 10-5z"/>
        <path class="orange thin" d="M-5 -11H5l-5 7zM-17 31l8-7 7 7zM17 31l-8-7-7 7z"/>
        <path d="M-5 -16v.1M5 -16v.1"/>
      }
    }
  </g>
}
