// Cartoon faces. Each fits in a circle of radius 50, and everyone looks equally shifty.
import crc { crc32 }
import markup
import random { Rng }
import unicode
import ./story { Gender, Person, pick }
import ./svg { ink }

type Hair = long | bob | bun | curls | parted | quiff | cropped | bald
type Whiskers = clean | mustache | beard

// `gaze` moves the pupils, and `brows` and `mouth` are SVG paths.
table Expression | gaze: Str  | brows: Str                     | mouth: Str                      | mouth_fill: Str {
  smug           | "2 0"      | "M-14-11h9M5-12q5-4 9-1"       | "M-6 13q7 4 13-2"               | "none"
  worried        | "-2 0"     | "M-14-11l9-3M5-14l9 3"         | "M-6 14q3-3 6 0t6-1"            | "none"
  indignant      | "0 0"      | "M-14-14l9 3M5-11l9-3"         | "M-6 15q6-5 12 0"               | "none"
  whistling      | "1.5 -1.5" | "M-14-12q4-4 9-2M5-14q5-2 9 2" | "M0 14a2.5 2.5 0 1 0 0-0.1z"    | "#7c2f35"
  skeptical      | "-2 0.5"   | "M-14-13q4-4 9-1M5-10h9"       | "M-5 14l11-1"                   | "none"
  grinning       | "2 0"      | "M-14-12q4-3 9-1M5-13q5-2 9 1" | "M-8 11.5q8 1 16 0q-8 10-16 0z" | "#fff"
}

pub type Look {
  pub readonly palette: Palette,
  skin: Text,
  hair: Hair,
  hair_color: Text,
  whiskers: Whiskers,
  has_glasses: Bool,
  has_tie: Bool,
  expression: Expression,
}

// Each suspect has their own color, for their clothes, their name and their speech bubble.
pub table Palette | strong: Str | pale: Str {
  red             | "#b8403a"   | "#fbe4df"
  blue            | "#2f66a3"   | "#deebf8"
  green           | "#33785a"   | "#dff1e4"
  gold            | "#9c6a0c"   | "#fcefcc"
  plum            | "#7a4a94"   | "#eee2f5"
  teal            | "#1d7880"   | "#d9f1f1"
}

const skins: List<Text> = ["#fbdcc4", "#f2c49b", "#e0a878", "#c68a5c", "#a8704a", "#8d5b3c"]
const hair_colors: List<Text> = ["#2a211f", "#3d2a20", "#5f3a22", "#a9481f", "#d2a04a", "#b4b2b5"]

fn hairstyles(gender: Gender?) -> List<Hair> {
  match gender {
    some(:woman) => [:long, :bob, :bun, :curls]
    some(:man) => [:parted, :quiff, :cropped, :bald, :curls]
    none => [:bob, :curls, :parted, :quiff]
  }
}

// No two suspects share a color or an expression, or a hairstyle while there are some to spare.
pub fn make_looks(edit rng: Rng, people: [Person]) -> List<Look> {
  palettes = rng.sample(Palette.all, people.size)
  expressions = rng.sample(Expression.all, people.size)
  var looks = List<Look>()
  for at, person in people {
    styles = hairstyles(person.gender)
    unused = styles.filter(style => not looks.any(look => look.hair == style))
    look = Look {
      palette: palettes[at],
      skin: pick(edit rng, skins),
      hair: pick(edit rng, if unused.is_empty() { styles } else { unused }),
      hair_color: pick(edit rng, hair_colors),
      whiskers: if person.gender == :man { pick(edit rng, Whiskers.all) } else { :clean },
      has_glasses: rng.chance(0.35),
      has_tie: person.gender == :man and rng.chance(0.6),
      expression: expressions[at],
    }

    looks.push(look)
  }

  looks
}

// The same people get the same faces, in whatever order they stand.
pub fn looks_of_cast(people: [Person]) -> List<Look> {
  names = people.map(person => unicode.nfc(person.name))
  roll = names.sorted()
  var rng = random.new(crc32(0, roll.join(" ")))
  looks = make_looks(edit rng, people.sorted_by(person => unicode.nfc(person.name)))
  names.map(name => looks[roll.find(name) else panic("sorting keeps every name")])
}

pub fn Look.portrait(self, x: Int, y: Int, radius: Int) -> Html { placed(x, y, radius, @face()) }

// Only the key shows the culprit like this.
pub fn Look.caught_portrait(self, x: Int, y: Int, radius: Int) -> Html {
  frosting: Html = """
    <g class="frosting" fill="#fff4f7" stroke="#d9799b" stroke-width="0.8">
    <path d="M6 9q4-4 7-1q5 1 3 5q0 5-4 3q-1 6-4 2q-1-3-1-5q-3-2-1-4z"/><circle cx="-1" cy="2" r="2.4"/>
    <g fill="#e8b765" stroke="none"><circle cx="-10" cy="15" r="1.4"/><circle cx="-14" cy="11" r="1"/>
    <circle cx="-17" cy="35" r="1.8"/><circle cx="-11" cy="42" r="1.3"/><circle cx="15" cy="37" r="1.7"/></g></g>
    """

  placed(x, y, radius, Html.join([Look { ..self, expression: :worried }.face(), frosting]))
}

fn placed(x: Int, y: Int, radius: Int, drawing: Html) -> Html {
  scale = (F64(radius) / 50.0).to_fixed(2)
  """
    <g transform="translate({x} {y}) scale({scale})" stroke-linecap="round" stroke-linejoin="round">{drawing}</g>
    """
}

fn Look.face(self) -> Html {
  """
    <circle r="50" fill="{@palette.pale}"/>
    <g fill="{@hair_color}">{hair_behind(@hair)}</g>
    <path d="M-36 34.7Q-28 26-9 25H9Q28 26 36 34.7A50 50 0 0 1-36 34.7z" fill="{@palette.strong}"/>
    <path d="M-7 14V26Q0 35 7 26V14z" fill="{@skin}"/>
    <path d="M-7 14V21Q0 27 7 21V14z" fill="{ink}" opacity="0.15"/>
    {neckwear(@has_tie)}
    <g fill="{@skin}"><circle cx="-22" cy="-2" r="4.5"/><circle cx="22" cy="-2" r="4.5"/>
    <ellipse cy="-4" rx="22" ry="25"/></g>
    <g fill="#e2574c" opacity="0.2"><circle cx="-14" cy="5" r="4"/><circle cx="14" cy="5" r="4"/></g>
    <g fill="{@hair_color}">{hair_in_front(@hair)}{facial_hair(@whiskers)}</g>
    <g fill="#fff"><ellipse cx="-9" cy="-4" rx="4.6" ry="4"/><ellipse cx="9" cy="-4" rx="4.6" ry="4"/></g>
    <g fill="{ink}" transform="translate({@expression.gaze})">
    <circle cx="-9" cy="-4" r="2.2"/><circle cx="9" cy="-4" r="2.2"/></g>
    <g fill="none" stroke="{ink}" stroke-width="1.6">
    <path d="M0-1q3.5 5-1 6" opacity="0.45"/><path d="{@expression.brows}"/>
    <path d="{@expression.mouth}" fill="{@expression.mouth_fill}"/>{glasses(@has_glasses)}</g>
    <circle r="50" fill="none" stroke="{@palette.strong}" stroke-width="2"/>
    """
}

fn hair_behind(hair: Hair) -> Html {
  match hair {
    :long => "<path d='M-27-6C-30-44 30-44 27-6L31 30H-31z'/>"
    :bob => "<path d='M-28-6C-30-44 30-44 28-6Q32 18 20 19H-20Q-32 18-28-6z'/>"
    :bun => "<circle cy='-36' r='10'/>"
    :curls => """
      <circle cx="-23" cy="-11" r="10"/><circle cx="-20" cy="-24" r="11"/><circle cx="-8" cy="-32" r="11"/>
      <circle cx="8" cy="-32" r="11"/><circle cx="20" cy="-24" r="11"/><circle cx="23" cy="-11" r="10"/>
      """
    :bald => "<ellipse cx='-21' cy='-11' rx='5' ry='9'/><ellipse cx='21' cy='-11' rx='5' ry='9'/>"
    :parted | :quiff | :cropped => ""
  }
}

fn hair_in_front(hair: Hair) -> Html {
  match hair {
    :long => "<path d='M-24 2C-28-42 28-42 24 2Q20-17 3-24Q-18-18-24 2z'/>"
    :bob => "<path d='M-24 4C-28-43 28-43 24 4L18-17H-18z'/>"
    :bun => "<path d='M-23-4C-26-42 26-42 23-4Q18-20 0-22Q-18-20-23-4z'/>"
    :curls => """
      <circle cx="-16" cy="-23" r="7"/><circle cx="-6" cy="-26" r="7"/>
      <circle cx="6" cy="-26" r="7"/><circle cx="16" cy="-23" r="7"/>
      """
    :parted => "<path d='M-23-4C-30-42 28-44 23-4L18-18Q2-17-11-23Q-19-17-23-4z'/>"
    :quiff => "<path d='M-22-5Q-28-26-14-31Q0-44 23-36Q18-33 20-28Q26-19 22-5L17-20Q0-24-17-19z'/>"
    :cropped => "<path d='M-22-5C-26-40 26-40 22-5L17-20Q0-24-17-20z'/>"
    :bald => ""
  }
}

fn facial_hair(whiskers: Whiskers) -> Html {
  match whiskers {
    :clean => ""
    :mustache => "<path d='M0 6.5Q-8 3.5-12 10Q-5 11 0 8.8Q5 11 12 10Q8 3.5 0 6.5z'/>"
    :beard =>
      "<path d='M-22-2Q-22 27 0 28Q22 27 22-2Q19 10 13 12Q9 19 0 19Q-9 19-13 12Q-19 10-22-2z'/>"
  }
}

fn neckwear(has_tie: Bool) -> Html {
  if not has_tie {
    return "<path d='M-9 26Q0 39 9 26' fill='none' stroke='#fff' stroke-width='2.5'/>"
  }

  "<path d='M-11 25L0 31L11 25L7 37L0 33L-7 37z' fill='#fff'/><path d='M0 30l3 3l-1 3l2 10l-4 3l-4-3l2-10l-1-3z' fill='{ink}'/>"
}

fn glasses(has_glasses: Bool) -> Html {
  if not has_glasses { return "" }

  "<circle cx='-9' cy='-3.5' r='7'/><circle cx='9' cy='-3.5' r='7'/><path d='M-2-4h4M-16-4l-6-2M16-4l6-2'/>"
}
