// The pedestrians. Each is drawn in centimeters, to fill the area that has to be kept dry.
import ../rules/street { Person }

pub type Mood = waiting | dry | wet

pub view Pedestrian(person: Person, mood: Mood, holds_umbrella: Bool) {
  <g
    class="person {person.figure.name} {mood.name}"
    transform="translate({person.area.middle()} {person.area.bottom}) scale(10)"
  >
    <g class="body">
      match person.figure {
        :inventor => <Inventor/>
        :postman => <Postman/>
        :duchess => <Duchess/>
        :baker => <Baker/>
        :child => <Child/>
        :dog => <Dog/>
      }
      if person.figure != :dog {
        <Face y={if person.figure == :child { 98 } else { 153 }} mood={mood}/>
      }
    </g>
    if holds_umbrella {
      <path class="arm" d="M14 {if person.figure == :child { 70 } else { 120 }} Q36 88 58 112"/>
      <circle class="skin" cx="60" cy="114" r="8"/>
    }
    if person.area.bottom > 0 {
      <path class="railing" d="M-75 62 H75 M-68 0 V62 M-34 0 V62 M0 0 V62 M34 0 V62 M68 0 V62"/>
      <path class="ledge" d="M-85 0 H85 V-12 H70 L55 -30 H-55 L-70 -12 H-85 Z"/>
    }
  </g>
}

table mouth(mood: Mood) -> Str {
  :waiting => "M-4 -9 H4"
  :dry     => "M-8 -6 Q0 -16 8 -6"
  :wet     => "M-7 -12 Q0 -4 7 -12"
}

view Face(y: Int, mood: Mood) {
  <path class="face" transform="translate(0 {y})" d="M-7 3 v-2 M7 3 v-2 {mouth(mood)}"/>
}

view Adult() {
  <path class="legs" d="M-20 4 H-11 V70 M20 4 H11 V70"/>
  <path class="coat" d="M-31 52 L-25 120 Q-23 135 0 135 Q23 135 25 120 L31 52 Z"/>
  <circle class="skin" cy="153" r="20"/>
}

view Inventor() {
  <circle class="white" cx="-21" cy="158" r="11"/>
  <circle class="white" cx="21" cy="158" r="11"/>
  <Adult/>
  <path class="dark" d="M-32 165 H32 V172 H18 L21 210 H-21 L-18 172 H-32 Z"/>
  <path class="trim" d="M-18 173 H18 V182 H-18 Z M-14 136 L14 122 V136 L-14 122 Z"/>
}

view Postman() {
  <Adult/>
  <path class="coat" d="M-30 164 H21 L24 185 H-22 L-21 170 Z"/>
  <path class="trim" d="M-22 127 L18 82 H4 V55 H35 V82 H25 L-17 132 Z"/>
}

view Duchess() {
  <path class="coat" d="M-45 0 Q-44 72 -14 96 L-22 124 Q0 142 22 124 L14 96 Q44 72 45 0 Z"/>
  <circle class="skin" cy="153" r="20"/>
  <path class="coat" d="M-44 164 Q-34 174 -20 174 Q0 204 20 174 Q34 174 44 164 Z"/>
  <path class="trim" d="M-15 92 H15 V101 H-15 Z M6 174 Q14 192 38 189 Q28 174 6 174 Z"/>
}

view Baker() {
  <Adult/>
  <path
    class="white"
    d="M-19 166 V180 A13 13 0 0 0 -12 200 A15 15 0 0 0 12 200 A13 13 0 0 0 19 180 V166 Z"
  />
  <path class="baguette" d="M-28 72 L30 116"/>
}

view Child() {
  <path class="legs" d="M-16 4 H-9 V36 M16 4 H9 V36"/>
  <path class="coat" d="M-27 28 L-17 76 Q0 88 17 76 L27 28 Z"/>
  <circle class="coat" cy="100" r="25"/>
  <circle class="skin" cy="98" r="18"/>
}

view Dog() {
  <path class="paws" d="M-18 4 V24 M28 4 V24 M30 30 Q44 34 43 52"/>
  <rect class="coat" x="-26" y="15" width="62" height="25" rx="12"/>
  <path class="coat" d="M-47 40 Q-47 50 -36 52 Q-30 62 -18 58 Q-8 50 -12 30 Q-44 30 -47 40 Z"/>
  <path class="dark" d="M-22 57 Q-8 56 -12 36 Q-24 38 -22 57 Z"/>
  <path class="face" d="M-31 49 v-1 M-46 43 h1"/>
}
