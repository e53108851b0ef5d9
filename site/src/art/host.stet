// Marjorie, the host. The origin is where she meets the counter.
import ../rules/steps { Action }

pub type Pose = working(Action) | presenting | tasting | waiting

const skin = "#f5c6a0"
const hair = "#c9652b"
const blouse = "#1f7a78"

// Her body goes behind the counter, and her `Arms` in front of it.
pub view Body(pose: Pose) {
  <g class="inked">
    <path d="M-54 4L-50-96Q-46-116-14-120H14Q46-116 50-96L54 4Z" fill={blouse}/>
    <path d="M-26-117V-88M26-117V-88" stroke="#fff6e4" stroke-width="6"/>
    <path d="M-30-90H30L42 4H-42Z" fill="#fff6e4"/>
    <path d="M-13-135V-118Q0-104 13-118V-135Z" fill={skin}/>
    <path d="M-17-117Q0-94 17-117" stroke="#fff" stroke-width="6" stroke-dasharray="0 7"/>
    <g class="head" class.bored={pose is :waiting}><Head pose={pose}/></g>
  </g>
}

view Head(pose: Pose) {
  <path
    d="M-36-140C-62-146-60-176-48-184C-54-210-28-226-12-220C6-234 36-222 38-206C60-202 60-180 52-172C60-156 52-142 36-140Z"
    fill={hair}
  />
  <path d="M-35-172Q-8-176 8-196Q18-178 35-172C40-112-40-112-35-172Z" fill={skin}/>
  <path d="M-23-146h0M23-146h0" stroke="#f09c86" stroke-width="12"/>
  <path d="M-37-149h0M37-149h0" stroke="#fff" stroke-width="8"/>
  <circle cx="-14" cy="-162" r="11.5" fill="#fff"/>
  <circle cx="14" cy="-162" r="11.5" fill="#fff"/>
  <path class="eyes" d="M-14-162v1M14-162v1" stroke-width="6.5"/>
  <path d="M-3-149q3 3 6 0" stroke-width="2"/>
  match pose {
    :waiting => <path d="M-9-137q5-3 9 0t9 0" stroke="#a32a20"/>
    :tasting => <path d="M-11-140q11 9 22 0" stroke="#a32a20"/>
    else => <path
      class="mouth"
      d="M-11-142H11Q9-131 0-131T-11-142Z"
      fill="#a32a20"
      stroke-width="2"
    />
  }
}

pub view Arms(pose: Pose, food: Literal) {
  <g class="inked">
    match pose {
      :presenting => {
        <Arm reach="M-44-102L-88-80L-126-110" x={-130} y={-114}/>
        <Arm reach="M44-102L88-80L126-110" x={130} y={-114}/>
      }
      :tasting => {
        <RestingArm/>
        <path d="M44-112L12-134" stroke="#8b9494" stroke-width="5"/>
        <Arm reach="M46-100L80-66L54-104" x={49} y={-110}/>
      }
      :waiting => {
        <Arm reach="M-44-102L-86-62L-58-34" x={-53} y={-30}/>
        <g class="drumming"><Arm reach="M44-102L78-56L90-4" x={91} y={2}/></g>
      }
      :working(:upturn) => {
        <g class="swaying">
          <path d="M-38-232q10 14 22 6q14 12 28 0q16 8 26-6Z" fill="#fff"/>
          <path d="M-48-232H48Q44-270 20-270H-20Q-44-270-48-232Z" fill="#3f7fb5"/>
          <Arm reach="M-44-102L-82-160L-56-232" x={-52} y={-240}/>
          <Arm reach="M44-102L82-160L56-232" x={52} y={-240}/>
        </g>
      }
      :working(:spin) => {
        <RestingArm/>
        <Arm reach="M44-102L92-104L108-150" x={109} y={-156}/>
        <ellipse class="tossed" cx="110" cy="-174" rx="46" ry="9" fill={food}/>
      }
      :working(action) => {
        <RestingArm/>
        <g class="busy does-{action.name}">
          <g transform="translate(46 -62)"><Tool action={action} food={food}/></g>
          <Arm reach="M44-102L92-74L54-64" x={46} y={-62}/>
        </g>
      }
    }
  </g>
}

view RestingArm() { <Arm reach="M-44-102L-80-58L-76-8" x={-75} y={0}/> }

// `reach` is the path of the sleeve, and the hand is at `x` and `y`.
view Arm(reach: Literal, x: Int, y: Int) {
  <path d={reach} stroke-width="24"/>
  <path d={reach} stroke={blouse} stroke-width="19"/>
  <circle cx={x} cy={y} r="11" fill={skin}/>
}

// What she's holding. Her hand is at the origin, and the food is below it and to the left.
view Tool(action: Action, food: Literal) {
  match action {
    :chop => <path d="M-6 0L-60 22Q-30 32-2 14Z" fill="#dfe5e4"/>
    :mix => <path d="M0 0L-20 16C-60 20-34 58-20 16L-40 36" stroke="#6d7777" stroke-width="3"/>
    :roll => <rect
      x="-84"
      y="14"
      width="84"
      height="15"
      rx="7"
      fill="#c08a4e"
      transform="rotate(-14)"
    />
    :dress => <path d="M8-14Q-14-26-22-10L-36 10L4 8Z" fill="#fff"/>
    :pour | :weigh => {
      <path class="stream" d="M-40-6Q-48 6-48 34" stroke={food} stroke-width="6"/>
      <path d="M-40-8L-24-34L8-16L-6 10Z" fill="#f0b429"/>
    }
    else => <path d="M0 0L-36 48" stroke="#a8743c" stroke-width="7"/>
  }
}
