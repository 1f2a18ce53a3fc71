// A customer's head and shoulders.
import ../rules/customers { Customer }
import ./landscape { Vehicle }

pub type Mood = waiting | pleased | puzzled | cross

pub table Skin | color: Literal {
  fair         | "#f3c9a8"
  ruddy        | "#e6a584"
  olive        | "#deb083"
  brown        | "#b57a50"
  dark         | "#8a5a3b"
}

pub type Hair = short | long | curls | beard
pub type Hat = bare | felt | cap | glasses

// Their vehicle is painted to match their shirt.
pub data Look {
  skin: Skin,
  hair: Hair,
  hair_color: Literal,
  hat: Hat,
  shirt: Literal,
  vehicle: Vehicle,
}

pub table look_of(customer: Customer) -> Look {
  :dazza   => look(:ruddy, :beard, "#9a5426", :cap, "#2b5aa0", :road_train)
  :noreen  => look(:fair, :curls, "#e4e1e6", :glasses, "#9a5aa8", :caravan)
  :lena    => look(:fair, :long, "#e5be62", :bare, "#1f9a94", :wagon)
  :clarrie => look(:dark, :beard, "#d9d5cf", :felt, "#b5362c", :ute)
  :priya   => look(:brown, :long, "#241a18", :bare, "#3f86c4", :wagon)
  :spud    => look(:ruddy, :beard, "#5a4636", :bare, "#e3a31d", :ute)
  :kirra   => look(:dark, :curls, "#2a1d17", :felt, "#76844a", :wagon)
  :hiro    => look(:olive, :short, "#1d1a1c", :bare, "#d23f34", :motorbike)
  :shaz    => look(:ruddy, :long, "#a8442a", :cap, "#d1558a", :road_train)
  :col     => look(:olive, :short, "#6b625c", :cap, "#3d7d54", :ute)
  :mei     => look(:olive, :long, "#201b1f", :glasses, "#efc12f", :wagon)
  :wal     => look(:fair, :short, "#dedad4", :felt, "#5c8fae", :caravan)
}

fn look(
  skin: Skin,
  hair: Hair,
  hair_color: Literal,
  hat: Hat,
  shirt: Literal,
  vehicle: Vehicle,
) -> Look {
  Look { skin, hair, hair_color, hat, shirt, vehicle }
}

pub view Portrait(looks: Look, mood: Mood, ...svg) {
  <svg viewBox="0 0 200 200" aria-hidden="true" ...>
    <g fill={looks.hair_color}><HairBehind hair={looks.hair}/></g>
    <path fill={looks.shirt} d="M22 200q2-42 50-50h56q48 8 50 50z"/>
    <g fill={looks.skin.color}>
      <path d="M84 125h32v27l-16 22-16-22z"/>
      <path d="M84 130h32v16q-16 10-32 0z" fill="black" opacity="0.14"/>
      <circle cx="60" cy="98" r="8"/>
      <circle cx="140" cy="98" r="8"/>
      <rect x="61" y="46" width="78" height="98" rx="39"/>
    </g>
    <path fill="white" opacity="0.35" d="M84 146l16 28-18-2-12-21zM116 146l-16 28 18-2 12-21z"/>
    <g fill={looks.hair_color}>
      <path d="M59 92q-6-52 41-52t41 52q-7-10-9-25-30 6-52-5-14 8-21 30z"/>
      if looks.hair == :beard {
        <path d="M60 98q8 18 22 14 18-6 36 0 14 4 22-14 2 58-40 58T60 98z"/>
        <ellipse cx="100" cy="124" rx="17" ry="9" fill={looks.skin.color}/>
      }
    </g>
    <Face mood={mood}/>
    <Headwear hat={looks.hat} color={looks.shirt}/>
  </svg>
}

view HairBehind(hair: Hair) {
  if hair == :long { <path d="M52 90q0-54 48-54t48 54l8 76H44z"/> }
  if hair == :curls {
    for curl in 0..9 {
      <circle cx="100" cy="48" r="17" transform="rotate({curl * 30 - 120} 100 90)"/>
    }
  }
}

view Face(mood: Mood) {
  <circle cx="84" cy="94" r="4" fill="#241712"/>
  <circle cx="116" cy="94" r="4" fill="#241712"/>
  <g fill="none" stroke="#3a2218" stroke-width="2.6" stroke-linecap="round" stroke-linejoin="round">
    <path d="M95 107q5 4 10 0" opacity="0.45"/>
    match mood {
      :waiting => <path d="M77 83q7-4 14-1M109 82q7-3 14 1M89 122q11 7 22 0"/>
      :pleased => {
        <path d="M77 81q7-6 14-2M109 79q7-4 14 2"/>
        <path d="M86 119h28q-3 12-14 12t-14-12z" fill="white"/>
      }
      :puzzled => <path d="M77 84h14M109 79q7-7 14 0M96 124a4 4 0 1 0 8 0a4 4 0 1 0-8 0"/>
      :cross => <path d="M77 81l14 5M109 86l14-5M90 127q10-8 20 0"/>
    }
  </g>
}

view Headwear(hat: Hat, color: Literal) {
  match hat {
    :bare => {}
    :felt => {
      <path fill="#8a6540" d="M60 60l7-36q16-9 33-2 17-7 33 2l7 36z"/>
      <path fill="#3e2a19" d="M62 48h76l2 12H60z"/>
      <path fill="#73512f" d="M22 58q78-6 156 0-12 16-78 14T22 58z"/>
    }
    :cap => {
      <path fill={color} d="M58 68q0-38 42-38t42 38z"/>
      <rect x="87" y="41" width="26" height="13" rx="4" fill="#fcf5e4"/>
      <path fill="#2b2b30" d="M52 75q8-15 48-15t48 15q-48-8-96 0z"/>
    }
    :glasses => <g fill="none" stroke="#6b2d3c" stroke-width="2.5">
      <rect x="71" y="86" width="25" height="17" rx="8"/>
      <rect x="104" y="86" width="25" height="17" rx="8"/>
      <path d="M96 92h8M71 92l-10-2M129 92l10-2"/>
    </g>
  }
}
