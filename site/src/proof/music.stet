// Draws a placeholder line of music. Its signs are paths, since few devices have a music font.
import ../rules/book { Line }
import ../rules/endings { Brackets }
import ./engraving { Engraving, engrave, rest_width }

// These are measured in staff spaces, from the left end of a staff's top line.
const treble_clef = "M1.35 3.5C.7 3.3.75 2.2 1.55 2.1C2.6 2 2.8 3.8 1.5 3.95C.1 4.1-.3 2.5.7 1.5C1.3.9 1.9.4 1.85-.6C1.8-1.6.9-1.2 1 .1L1.7 4.8C1.8 5.7.7 5.8.65 5.1"
const bass_clef = "M.5 1.1C0 1.2.1 0 1.1.05C2.6.2 2.3 2.4.2 3.4M2.7.5v.1M2.7 1.4v.1"
const quarter_rest = "M-.3.5L.4 1.4L-.2 2.1L.4 2.9C-.4 2.6-.6 3.2 0 3.6"
const half_rest = "M-.6 1.6h1.2v.25h-1.2z"
const whole_rest = "M-.6 1.15h1.2v.25h-1.2z"
const segno = "M.9-2.6C.7-3.6-.7-3.2-.3-2.3C0-1.7 1.3-1.8 1.5-1C1.8-.1.4.2.3-.7M-.4-.2L1.6-3.1M-.6-1.4v.1M1.8-2v.1"

// This is measured in millimeters, from its middle.
const coda = "M-1.1 0a1.1 1.4 0 1 0 2.2 0a1.1 1.4 0 1 0-2.2 0M0-2v4M-1.8 0h3.6"

pub view Music(line: Line, brackets: Brackets, text: Str, width: F64, seed: Int) {
  live drawn = engrave(line, text, width, seed)

  <g class="music">
    if line.closing_rest > 0 {
      <ClosingRest beats={line.closing_rest} drawn={@drawn} width={width}/>
    }
    <path class="rules" d={@drawn.rules}/>
    <path class="stems" d={@drawn.stems}/>
    <path class="heads" d={@drawn.heads}/>
    <path class="bracket" d="M0 {@drawn.top()}V{@drawn.bottom()}"/>
    for at, top in @drawn.staff_tops key at {
      is_bass = at > 0 and at == @drawn.staff_tops.size - 1
      <path
        class="sign"
        d={if is_bass { bass_clef } else { treble_clef }}
        transform="translate(1.6 {top}) scale({@drawn.space})"
      />
      if not is_bass {
        for place, word in @drawn.words key place {
          <text x={word.x} y={top + @drawn.words_drop} font-size={@drawn.font_size}>
            {word.text}
          </text>
        }
      }
    }
    <Signs line={line} drawn={@drawn} width={width}/>
    <EndingBrackets line={line} brackets={brackets} y={@drawn.top() - 5.6} width={width}/>
  </g>
}

view ClosingRest(beats: Int, drawn: Engraving, width: F64) {
  shape = if beats == 1 { quarter_rest } else if beats < 4 { half_rest } else { whole_rest }
  middle = width - rest_width / 2.0

  <g class="closing-rest">
    <rect
      x={width - rest_width}
      y={drawn.top()}
      width={rest_width}
      height={drawn.bottom() - drawn.top()}
    />
    for at, top in drawn.staff_tops key at {
      <path class="sign" d={shape} transform="translate({middle} {top}) scale({drawn.space})"/>
    }
    <text x={middle} y={drawn.top() - 1.4}>{beats.with_noun("beat", "beats")}</text>
  </g>
}

view Signs(line: Line, drawn: Engraving, width: F64) {
  above = drawn.top() - 1.4
  leap_width = if line.leap == :to_coda { 25.0 } else { 16.0 }

  <text class="dynamic" x={width - rest_width - leap_width} y={above}>{line.dynamic.name}</text>
  if line.opens_repeat { <RepeatBar drawn={drawn} x={8.0} facing={1.0}/> }
  if line.closes_repeat {
    <RepeatBar drawn={drawn} x={width - 0.5} facing={-1.0}/>
  }
  if line.has_segno {
    <path class="sign segno" d={segno} transform="translate(13 {above + 0.6}) scale(1.2)"/>
  }
  if line.starts_coda {
    <g class="coda" transform="translate(19 {above})">
      <path class="sign" d={coda} transform="translate(0 -1.5)"/>
      <text x="2.8">"Coda"</text>
    </g>
  }
  if line.leap == :to_coda {
    <g class="to-coda" transform="translate({width - rest_width - 3.0} {above})">
      <text class="leap" x="-2.8">{line.leap.sign}</text>
      <path class="sign" d={coda} transform="translate(0 -1.5)"/>
    </g>
  } else if line.leap != :onward {
    <text class="leap" x={width - rest_width - 2.0} y={above}>{line.leap.sign}</text>
  }
}

// A first ending's bracket runs on from line to line, and turns down at the closing sign. A second
// ending's is short and stays open, so another first ending can start after it.
view EndingBrackets(line: Line, brackets: Brackets, y: F64, width: F64) {
  (left, second_end) = (7.0, width * 0.35)
  start = if brackets.is_second { second_end + 2.0 } else { left }

  if brackets.is_second {
    <g class="ending second">
      <path d="M{left} {y + 4.0}V{y}H{second_end}"/>
      <text x={left + 1.0} y={y + 3.8}>"2."</text>
    </g>
  }
  if line.starts_first_ending or brackets.is_first {
    <g class="ending first">
      <path d="M{start} {y}H{width - 0.5}"/>
      if line.starts_first_ending {
        <path d="M{start} {y}v4"/>
        <text x={start + 1.0} y={y + 3.8}>"1."</text>
      }
      if line.closes_repeat { <path class="hook" d="M{width - 0.5} {y}v4"/> }
    </g>
  }
}

// The thick bar is at `x`, and the thin bar and the dots are on the side that's repeated.
view RepeatBar(drawn: Engraving, x: F64, facing: F64) {
  <g class="repeat-bar" class.closing={facing < 0.0}>
    <path stroke-width="1.1" d="M{x} {drawn.top()}V{drawn.bottom()}"/>
    <path stroke-width="0.3" d="M{x + facing * 1.3} {drawn.top()}V{drawn.bottom()}"/>
    for at, top in drawn.staff_tops key at {
      <circle cx={x + facing * 2.5} cy={top + 1.5 * drawn.space} r="0.5"/>
      <circle cx={x + facing * 2.5} cy={top + 2.5 * drawn.space} r="0.5"/>
    }
  </g>
}
