// The cast. Everyone has the same body and face, and is told apart by colors, hair and a hat.
import ../rules/things { Thing }
import ./props { Prop }

pub type Mood = glad | worried | cross | weary

pub table Character | skin: Literal | coat: Literal {
  marge             | "skin-dark"   | "blue"
  otto              | "skin-light"  | "green"
  pip               | "skin-mid"    | "yellow"
  guard             | "skin-mid"    | "teal"
  bandit            | "skin-light"  | "dark"
  hermit            | "red"         | "tan"
  bride             | "skin-dark"   | "white"
  groom             | "skin-mid"    | "dark"
  director          | "skin-light"  | "purple"
  mayor             | "skin-light"  | "red"
  baker             | "skin-mid"    | "white"
  librarian         | "skin-dark"   | "purple"
  waiter            | "skin-light"  | "dark"
  grocer            | "skin-dark"   | "orange"
  actor             | "skin-mid"    | "pink"
  dealer            | "skin-light"  | "gray"
  zuzu              | "skin-mid"    | "pink"
}

// A head is centered on the origin.
pub view Head(who: Character, mood: Mood) {
  <circle class={who.skin} r="20"/>
  <Headgear who={who}/>
  <path class="eyes" d="M-7 -1v1M7 -1v1"/>
  match mood {
    :glad => <path class="white thin" d="M-7 9h14q-1 7-7 7t-7-7z"/>
    :worried => <path class="thin" d="M-6 13q3-3 6-1t6-1M-12 -5l7-3M12 -5l-7-3"/>
    :cross => <path class="thin" d="M-6 14q6-5 12 0M-12 -8l8 3M12 -8l-8 3"/>
    :weary => {
      <path class="thin" d="M-12 -1l9-2M12 -1l-9-2M-11 5q4 3 8 0M11 5q-4 3-8 0"/>
      <path class="pink thin" d="M-7 12H7M-1 12v6a4 4 0 0 0 7 0v-6"/>
    }
  }
}

view Headgear(who: Character) {
  match who {
    :marge => <path
      class="red"
      d="M-20 -8q2-17 20-17t20 17q-20-6-40 0zM0 -25l-13-10-1 9zl13-10 1 9z"
    />
    :otto => {
      <path class="tan" d="M-28 -9l9-6q2-19 19-19t19 19l9 6q-28-6-56 0z"/>
      <Spectacles/>
    }
    :pip => <path class="teal" d="M-20 -10q2-17 20-17t19 13l14 4z"/>
    :guard => {
      <path class="teal" d="M-18 -15l-7-17q25-10 50 0l-7 17z"/>
      <path class="dark" d="M-27 -10l9-6h36v6z"/>
      <Mustache/>
    }
    :bandit => {
      <path class="purple thin" d="M-20 -7h40l11-5-3 14-8 2h-40z"/>
      <path class="dark" d="M-38 -16l22-2 4-20h24l4 20 22 2q-38 12-76 0z"/>
    }
    :hermit => <path class="white" d="M-20 3q20 8 40 0q2 30-20 56q-22-26-20-56z"/>
    :bride => <path
      class="white"
      d="M0 -27q-30 0-32 56l14-6q-8-34 18-38q26 4 18 38l14 6q-2-56-32-56z"
    />
    :groom => <path class="dark" d="M-26 -13h10l-2-30h36l-2 30h10z"/>
    :director => <path class="red" d="M-20 -10q-14-16 18-20l2-5 1 5q36 4 18 20z"/>
    :mayor => {
      <path class="purple" d="M-36 -11q20-6 24-20q12-10 24 0q4 14 24 20z"/>
      <circle class="yellow thin" cy="-22" r="5"/>
      <Mustache/>
    }
    :baker => <path
      class="white"
      d="M-16 -12v-16c-18-10-4-26 6-18c4-12 18-12 21 0c12-8 23 9 5 18v16z"
    />
    :librarian => {
      <path class="dark" d="M-20 -4q-2-18 13-20a9 9 0 1 1 14 0q15 2 13 20l-20-11z"/>
      <Spectacles/>
    }
    :waiter => {
      <path class="dark" d="M-20 -5q0-20 20-18q20-2 20 18l-20-11z"/>
      <Mustache/>
    }
    :grocer => <path class="yellow" d="M-36 -10l19-7 5-16h24l5 16 19 7z"/>
    :actor => <path class="yellow" d="M-16 -13l-5-24 13 11 8-15 8 15 13-11-5 24z"/>
    :dealer => <path class="orange" d="M-21 -10v-7q4-17 21-17t21 17v7zM-21 -17h42"/>
    :zuzu => {
      <path class="gray" d="M-20 -3q-9-14 3-21q-4-26 17-26t17 26q12 7 3 21l-20-11z"/>
      <path class="yellow thin" d="M-21 6a5 5 0 1 0 1 0zM21 6a5 5 0 1 0 1 0z"/>
    }
  }
}

view Spectacles() {
  <path class="white thin" d="M-1 0a7 7 0 1 0 0 .1h2a7 7 0 1 0 0-.1"/>
}

view Mustache() {
  <path class="dark thin" d="M0 5q-8 1-16-1q4 8 16 3q12 5 16-3q-8 2-16 1z"/>
}

// A person stands with their feet at (x, y), and is about 120 tall. With each step of `wear` they
// sag and stoop a little more. `load` is stacked on their head.
pub view Person(
  who: Character,
  mood: Mood,
  x: Int,
  y: Int = 0,
  scale: F64 = 1.0,
  wear: Int = 0,
  load: List<Thing> = [],
  is_eating: Bool = false,
) {
  live sag = wear * 3 / 2

  <g transform="translate({x} {y}) scale({scale})">
    <path
      class="limb"
      d="M-9 {@sag - 28}L{-9 - @sag} -12L-9 0h-8M9 {@sag - 28}L{9 + @sag} -12L9 0h8"
    />
    <g class="torso" transform="translate(0 {@sag}) rotate({wear} 0 -28)">
      match mood {
        // The other arm is drawn later, in front of the face.
        _ if is_eating => <path
          class="limb"
          d={if load.is_empty() { "M-15 -68q-14 10-14 30" } else { "M-15 -68l-17-26 10-36" }}
        />
        _ if not load.is_empty() => <path
          class="limb"
          d="M-15 -68l-17-26 10-36M15 -68l17-26-10-36"
        />
        :glad => <path class="limb" d="M-15 -68l-15-8-6-20M15 -68l15-8 6-20"/>
        :worried | :weary => <path class="limb" d="M-15 -68q-14 10-14 30M15 -68q14 10 14 30"/>
        :cross => <path class="limb" d="M-15 -70l-20 16 15 12M15 -70l20 16-15 12"/>
      }
      <path class={who.coat} d="M-22 -26q0-56 22-56t22 56z"/>
      <path class="eyes" d="M0 -60v.1M0 -46v.1"/>
      <g transform="translate(0 -97)"><Head who={who} mood={mood}/><Sweat drops={wear / 3}/></g>
      if is_eating { <Mouthful/> }
      <g class="carried" transform="translate(0 -138) rotate({-wear}) scale({0.68 / scale})">
        for i, thing in load key thing {
          <g transform="translate({i % 2 * 8} {-i * 47})"><Prop thing={thing}/></g>
        }
      </g>
    </g>
  </g>
}

view Mouthful() {
  <g class="mouthful">
    <ellipse class="dark thin" cy="-85" rx="8" ry="6"/>
    <path class="limb" d="M17 -62l15 4-9-18"/>
    <path class="tan thin" d="M3 -88q12-10 26-5v7H3zM3 -82h26v6H7z"/>
    <path class="green thin" d="M2 -87h30l-2 6H2z"/>
    <path class="thin" d="M6 -68v.1M-3 -71v.1M12 -62v.1"/>
  </g>
}

view Sweat(drops: Int) {
  for i in 0..drops {
    <path
      class="frost thin"
      transform="translate({if i % 2 == 0 { -19 } else { 19 }} {i * 9 - 6})"
      d="M0 -7q8 11 0 12q-8-1 0-12z"
    />
  }
}

// With this many crates to carry, the crew is too tired to feel anything else.
const exhausting = 6

// `wear` is how many crates they've had to carry, and `load` is what they haven't put down yet.
pub view Crew(
  mood: Mood,
  x: Int,
  y: Int = 0,
  wear: Int = 0,
  load: List<Thing> = [],
  is_eating: Bool = false,
) {
  live face = if wear >= exhausting { Mood.weary } else { mood }

  for member in CrewMember.all {
    <Person
      who={member.character}
      mood={@face}
      x={x + member.offset}
      y={y}
      scale={member.scale}
      wear={wear}
      load={member.share_of(load)}
      is_eating={is_eating}
    />
  }
}

// The crew stands in this order, from left to right.
table CrewMember | character: Character | offset: Int | scale: F64 {
  otto           | :otto                | -58         | 1.08
  marge          | :marge               | 0           | 1.0
  pip            | :pip                 | 52          | 0.8
}

// Pip can only manage one thing, and a fourth on Otto's head would be out of the picture.
table bearer_of(position: Int) -> CrewMember {
  0 or 3 or 5 => :otto
  2           => :pip
  else        => :marge
}

fn CrewMember.share_of(self, load: [Thing]) -> List<Thing> {
  var share = List<Thing>()
  for position, thing in load {
    if bearer_of(position) == self { share.push(thing) }
  }

  share
}
