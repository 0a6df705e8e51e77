// What stands in the truck's way. Each is drawn on y = 0 and centered on x = 0. While it's
// unsolved, the truck's hood is at about x = -230.
import ../rules/troubles { Trouble }
import ./people { Mood, Person }
import ./truck { Wheel }

pub view Obstacle(trouble: Trouble, is_solved: Bool) {
  live mood: Mood = if is_solved { :glad } else { :cross }

  match trouble {
    :soft_sand => <SoftSand is_solved={is_solved}/>
    :border => <BorderPost is_open={is_solved} mood={@mood}/>
    :radiator => <Breakdown is_solved={is_solved} fumes="white"/>
    :engine => <Breakdown is_solved={is_solved} fumes="dark"/>
    :gorge => <Gorge/>
    :camel => <Camel/>
    :bandit => <Bandit is_solved={is_solved}/>
    :sandstorm => <Sandstorm/>
    :signpost => <Signpost/>
    :wheel => if is_solved { <Vulture/> } else { <RunawayWheel/> }
    :wedding => <Wedding/>
    :sphinx => <Sphinx/>
    :dune => <Dune/>
    :hermit => <Hermit mood={@mood}/>
    :boulder => <Boulder is_solved={is_solved}/>
    :film => <FilmShoot mood={@mood}/>
    :bees => <Swarm/>
    :mayor => <Mayor mood={@mood}/>
  }
}

view SoftSand(is_solved: Bool) {
  if is_solved {
    <ellipse class="brown" cx="-20" cy="4" rx="100" ry="17"/>
    <path class="sand" d="M-140 16q16-34 50-12q70 18 140 0q30-22 50 12q-120 26-240 0z"/>
  } else {
    <path class="tan" d="M-590 44q40-66 110-50t140 0q50-30 110-20q60-30 100 20q50 10 70 50z"/>
  }
  <Vulture/>
}

view Vulture() {
  <path class="brown" d="M60 -24l6-76-50-16 3-9 48 10 20-40 8 5-14 44 3 82z"/>
  <path class="dark" d="M22 -160q34-20 42 46l-14-8q-34 0-28-38z"/>
  <path class="pink" d="M26 -158q-6-12-14-6q-2 12-14 8q-8-20 12-22q22-2 24 16z"/>
  <path class="yellow thin" d="M-2 -166q-14 2-12 16l14-6zM4 -168v1"/>
}

view Breakdown(is_solved: Bool, fumes: Literal) {
  <Vulture/>
  if not is_solved {
    <g class="drifting">
      <path
        class={fumes}
        d="M-236 -90q-2-20 10-30q-18-24 10-34q4-30 36-20q30-16 42 12q26 16 2 36q-8 22-40 12q-30 14-44 6z"
      />
      <circle class={fumes} cx="-112" cy="-168" r="11"/>
    </g>
  }
}

view RunawayWheel() {
  <path stroke-dasharray="4 12" d="M-190 -10q50-130 110 4q50-150 104-100"/>
  <g class="rolling"><Wheel x={56} y={-84}/></g>
}

view BorderPost(is_open: Bool, mood: Mood) {
  <path class="white" d="M70 -14v-130h84v130z"/>
  <path class="teal" d="M58 -144l54-36 54 36z"/>
  <path class="dark" d="M88 -124h48v44H88z"/>
  <path class="gray" d="M34 6v-66h16V6z"/>
  <g transform="translate(42 -56) rotate({if is_open { 70 } else { 0 }})">
    <path class="white" d="M-200 -7H16V7h-216z"/>
    <path class="red" d="M-200 -7h34V7h-34zM-132 -7h34V7h-34zM-64 -7h34V7h-34z"/>
  </g>
  <Person who={:guard} mood={mood} x={-44} y={16} scale={1.15}/>
}

view Gorge() {
  <path class="brown" d="M-30 -70l-30 26 6 16-46 30 8 18-34 24h250L96 14l8-20-44-26 2-16-30-24z"/>
  <path class="dark bare" d="M-4 -56l-20 30 4 14-30 26 4 14-14 16H70L50 18l2-18-26-20z"/>
  <path class="limb" d="M-112 8v-50M-76 -28v-46M112 4v-50M78 -30v-46"/>
  <path d="M-112 -36q36 6 40 56M-76 -68q34 6 38 52M112 -40q-36 6-40 50M78 -70q-30 6-34 44"/>
}

view Camel() {
  <path
    class="tan"
    d="M-60 0q-40-30-34-104l-34-2q-14-16 6-28q20-14 42-8l8-12 6 18q4 60 26 66q24-84 62-14q38-70 66 8q30 20 22 76z"
  />
  <path class="red" d="M-2 -88q24 18 48-2l6 56H-8z"/>
  <path d="M-108 -127h16M-100 -126v4M-130 -114h16M-50 0q-4-20 40-16M50 0q0-22 44-18M108 -44q20 10 16 34M-6 -46h56"/>
}

view Bandit(is_solved: Bool) {
  <path class="gray" d="M50 -8l16-56 44-14 40 30 8 40z"/>
  if not is_solved {
    <path class="white" d="M-76 -62q-50-30-58-90q40 36 66 80zM-84 -54l24-24"/>
  }
  <Person who={:bandit} mood={if is_solved { :worried } else { :cross }} x={-24} y={8} scale={1.3}/>
}

view Sandstorm() {
  <g class="drifting">
    <path
      class="tan"
      d="M-100 10q-60-20-24-66q-40-50 14-74q-6-60 56-56q30-50 84-20q60-30 90 20q70 0 56 70q40 50-6 76q10 50-50 50z"
    />
    <path d="M-90 -60q60 24 80-10t-24-30q-20 14 4 20M10 -150q60 20 84-6M30 -40q80 14 92-30t-36-30q-18 18 8 24M-190 -90h44M-176 -130h40M-184 -30h36"/>
  </g>
}

view Signpost() {
  <path class="brown" d="M-6 4v-196H6V4z"/>
  for (y, tilt, side) in [(-164, -12, 1), (-120, 8, -1), (-78, 16, 1), (-38, -24, -1)] key y {
    <g transform="translate(0 {y}) rotate({tilt})">
      <path class="white" transform="scale({side} 1)" d="M-40 -16h90l20 16-20 16h-90z"/>
      <text x={side * 10} y="8" font-size="24">"SEA"</text>
    </g>
  }
}

view Wedding() {
  <path d="M-130 4v-190q130 50 260 0V4"/>
  <path class="pink" d="M-116 -181l8 28 20-20zM-16 -161l16 26 16-26zM88 -173l20 20 8-28z"/>
  <path class="teal" d="M-68 -167l12 28 18-23zM38 -162l18 23 12-28z"/>
  <Person who={:bride} mood={:glad} x={-42} y={14}/>
  <Person who={:groom} mood={:glad} x={34} y={14}/>
}

view Sphinx() {
  <path
    class="tan"
    d="M-140 4q-4-28 26-28h36v-60h90q130-16 140 88zM60 4q-4-46 46-44M-124 4v-12M-110 4v-12"
  />
  <path class="blue" d="M-104 -66l16-96q44-56 88 0l16 96-36 10h-48z"/>
  <path class="yellow thin" d="M-93 -132H5l3 16H-96zM-99 -98H11l2 16h-114z"/>
  <path class="tan" d="M-74 -152h60v42q-4 32-30 32t-30-32z"/>
  <path d="M-67 -132h16m-10 1v4M-37 -132h16m-11 1v4M-44 -124l-5 14h8M-54 -97h20"/>
}

view Dune() {
  <path class="sand" d="M-170 24Q-70 -20 20 -170Q90 -60 190 24z"/>
  <path class="tan" d="M20 -170q30 80-4 120t24 74h150Q90 -60 20 -170z"/>
  <path class="thin" d="M-90 0q20-10 40-4M-50 -40q16-10 32-4M30 -176q24-14 50-4"/>
}

view Hermit(mood: Mood) {
  <path class="limb" d="M70 2v-110"/>
  <path class="white" d="M20 -150l104 8-4 48-104-8z"/>
  <text transform="rotate(4)" x="62" y="-118" font-size="22">"GO AWAY"</text>
  <Person who={:hermit} mood={mood} x={-50} y={8} scale={1.3}/>
}

view Boulder(is_solved: Bool) {
  if is_solved {
    <path class="gray" d="M-70 4l10-24 26 4 8 20zM0 14l8-16 20 2 4 14zM44 -6l14-20 24 20z"/>
  } else {
    <path class="gray" d="M-90 14l-30-70 30-90 80-36 90 30 44 90-26 76z"/>
    <path d="M-90 -146l50 40-10 40M80 -152l-24 60 30 30M-10 14l10-40 24-10"/>
  }
}

view FilmShoot(mood: Mood) {
  <path class="limb" d="M-60 -84L-96 8M-60 -84V4M-60 -84L-24 8"/>
  <circle class="gray" cx="-78" cy="-144" r="19"/>
  <circle class="gray" cx="-40" cy="-144" r="19"/>
  <path class="dark" d="M-92 -126h66v42h-66v-14l-26 12v-38l26 12z"/>
  <path class="eyes" d="M-78 -144v.1M-40 -144v.1"/>
  <Person who={:director} mood={mood} x={56} y={8} scale={1.25}/>
}

pub view Swarm() {
  <g class="drifting">
    for i in 0..11 {
      <g transform="translate({i * 89 % 230 - 120} {-30 - i * 14}) rotate({i * 13 % 40 - 20})">
        <path class="white thin" d="M0 -8q-14-20 0-18q6 6 0 18q22-22 18-6z"/>
        <ellipse class="yellow" rx="17" ry="11"/>
        <path class="eyes" d="M-1 -9v18M8 -8v16M-10 -2v.1"/>
      </g>
    }
  </g>
}

view Mayor(mood: Mood) {
  <circle cx="50" cy="-48" r="52"/>
  <circle cx="134" cy="-14" r="18"/>
  <path class="thin" d="M-2 -48h104M50 -100V4M13 -85l74 74M87 -85l-74 74"/>
  <path class="limb" d="M50 -48v-70H34M50 -106q70 0 84 92M68 -114h22"/>
  <Person who={:mayor} mood={mood} x={-70} y={8} scale={1.3}/>
}
