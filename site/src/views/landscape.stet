// The country outside the window, and what's parked in it.

pub type Vehicle = road_train | caravan | ute | wagon | motorbike

pub view Landscape(...svg) {
  <svg viewBox="0 0 1000 200" preserveAspectRatio="xMaxYMax slice" aria-hidden="true" ...>
    <path
      fill="#a9727a"
      d="M0 130V112l50-4 22-16h88l26 20 150 12 150-8 20-14h60l18 16 110 4 26-24h104l30 24 146 4v10z"
    />
    <path fill="#d9834b" d="M0 126h1000v74H0z"/>
    <path fill="#c4602f" d="M0 146q300-12 560-4t440-4v62H0z"/>
    <path fill="#5b4f4c" d="M0 172h1000v28H0z"/>
    <path stroke="#e8dcc0" stroke-width="2" stroke-dasharray="30 26" d="M0 193h1000"/>
    for index in 0..22 {
      <path
        transform="translate({index * 47} {136 + index * 13 % 31})"
        d="M0 0l-8-5M0 0l-4-8M0 0v-9M0 0l4-8M0 0l8-5"
        stroke="#cdbb6c"
        stroke-width="1.6"
      />
    }
    <Windmill/>
    <g transform="translate(440 166)">
      <path d="M0 0v-34" stroke="#eee" stroke-width="2.5"/>
      <rect
        x="-36"
        y="-48"
        width="72"
        height="28"
        rx="3"
        fill="#1f6b4a"
        stroke="white"
        stroke-width="1.5"
      />
      <g fill="white" font-size="9" font-weight="700" text-anchor="middle">
        <text y="-36">"NEXT FUEL"</text>
        <text y="-25">"385 km"</text>
      </g>
    </g>
  </svg>
}

view Windmill() {
  <g transform="translate(935 52)" stroke="#54443f" stroke-width="1.8" fill="none">
    <path d="M-16 98L0 0l16 98M-5 30L9 54l-22 24h26L-9 54 5 30zM0 0h34"/>
    <path d="M30 0l16-8v16z" fill="#a8401f" stroke="none"/>
    <path
      d="M22 98V74l17-5 17 5v24zM22 82h34M22 90h34"
      fill="#b9bfc0"
      stroke="#7c8486"
      stroke-width="1"
    />
    <g class="sails" fill="#eef0ec" stroke-width="0.6">
      for sail in 0..12 { <path transform="rotate({sail * 30})" d="M0-4l-4-20h8z"/> }
    </g>
  </g>
}

// Every vehicle faces left, with its wheels on the bottom edge.
pub view Parked(vehicle: Vehicle, paint: Literal, ...svg) {
  <svg viewBox="0 0 440 90" fill={paint} aria-hidden="true" ...>
    match vehicle {
      :road_train => <RoadTrain/>
      :caravan => { <Caravan/><Wagon/> }
      :ute => <Ute/>
      :wagon => <Wagon/>
      :motorbike => <Motorbike/>
    }
  </svg>
}

view RoadTrain() {
  <path class="steel" d="M0 54h5v14h430v6H0zM76 10h4v60h-4z"/>
  <path d="M7 72V47l30-3 6-24h30v52z"/>
  <path class="glass" d="M43 43l5-18h18v18z"/>
  for left in [88, 206, 324] {
    <g transform="translate({left} 0)">
      <rect y="18" width="111" height="50" rx="2" fill="#ece5d6"/>
      <path d="M0 46h111v9H0zM0 58h111v2H0z"/>
      <Wheels at={[16, 74, 97]}/>
    </g>
  }
  <Wheels at={[24, 78]}/>
}

view Wagon() {
  <path class="steel" d="M80 58h6v16h-6zM128 24h76v5h-76z"/>
  <path d="M87 76V55l30-3 12-21h79l4 45z"/>
  <path class="glass" d="M124 52l9-16h22v16zM159 36h22v16h-22zM185 36h19l1 16h-20z"/>
  <Wheels at={[110, 186]}/>
}

view Caravan() {
  <path class="steel" d="M208 71h30v3h-30z"/>
  <rect x="232" y="18" width="136" height="58" rx="17" fill="#f4efe2"/>
  <path d="M232 55h136v8H232z"/>
  <path class="glass" d="M248 30h36v17h-36zM330 30h24v17h-24zM296 28h20v40h-20z"/>
  <Wheels at={[328]}/>
}

view Ute() {
  <path class="steel" d="M80 58h6v16h-6zM162 34h4v22h62v16h-66z"/>
  <path d="M87 76V55l30-3 12-21h32v45z"/>
  <path class="glass" d="M124 52l9-16h22v16z"/>

  // The kelpie rides in the back.
  <path fill="#38251b" d="M186 56V44l-9-2v-4l7-2 2-9 4 7 4-7 2 16q9 2 12 9l8-8-4 12z"/>
  <Wheels at={[110, 200]}/>
}

view Motorbike() {
  <Wheels at={[130, 178]}/>
  <path d="M130 79l13-32h9M178 79l-24-7" fill="none" stroke="#3a3a3e" stroke-width="3"/>
  <path d="M138 54l16-2 8 7h22l-22 16h-14z"/>
  <rect x="170" y="45" width="22" height="14" rx="5" fill="#e7d8ae"/>
}

view Wheels(at: [Int]) {
  for x in at {
    <circle cx={x} cy="79" r="7.5" fill="#c8c8c4" stroke="#221f1f" stroke-width="7"/>
  }
}
