// Draws a placeholder line of music. Its signs are paths, since few devices have a music font.
import ../rules/book { Line }
import ./engraving { Engraving, engrave, rest_width }

// These are measured in staff spaces, from the left end of a staff's top line.
const treble_clef = "M1.35 3.5C.7 3.3.75 2.2 1.55 2.1C2.6 2 2.8 3.8 1.5 3.95C.1 4.1-.3 2.5.7 1.5C1.3.9 1.9.4 1.85-.6C1.8-1.6.9-1.2 1 .1L1.7 4.8C1.8 5.7.7 5.8.65 5.1"
const bass_clef = "M.5 1.1C0 1.2.1 0 1.1.05C2.6.2 2.3 2.4.2 3.4M2.7.5v.1M2.7 1.4v.1"
const quarter_rest = "M-.3.5L.4 1.4L-.2 2.1L.4 2.9C-.4 2.6-.6 3.2 0 3.6"
const half_rest = "M-.6 1.6h1.2v.25h-1.2z"
const whole_rest = "M-.6 1.15h1.2v.25h-1.2z"
const segno = "M.9-2.6C.7-3.6-.7-3.2-.3-2.3C0-1.7 1.3-1.8 1.5-1C1.8-.1.4.2.3-.7M-.4-.2L1.6-3.1M-.6-1.4v.1M1.8-2v.1"

pub view Music(line: Line, text: Str, width: F64, seed: Int) {
  live drawn = engrave(line, text, width, seed)

  <g class="music">
    if line.closing_rest > 0 {
      <ClosingRest beats={line.closing_rest} drawn={@drawn} width={width}/>
    }
    <path class="rules" d={@drawn.rules}/>
    <path class="stems" d={@drawn.stems}/>
    <path class="heads" d={@drawn.heads}/>
    <path class="bracket" d="M0 {@drawn.top()}V{@drawn.bottom()}"/>
    for at, top in @drawn.staff_tops key at {
      is_bass = at > 0 and at == @drawn.staff_tops.size - 1
      <path
        class="sign"
        d={if is_bass { bass_clef } else { treble_clef }}
        transform="translate(1.6 {top}) scale({@drawn.space})"
      />
      if not is_bass {
        for place, word in @drawn.words key place {
          <text x={word.x} y={top + @drawn.words_drop} font-size={@drawn.font_size}>
            {word.text}
          </text>
        }
      }
    }
    <Marks line={line} drawn={@drawn} width={width}/>
  </g>
}

view ClosingRest(beats: Int, drawn: Engraving, width: F64) {
  shape = if beats == 1 { quarter_rest } else if beats < 4 { half_rest } else { whole_rest }
  middle = width - rest_width / 2.0

  <g class="closing-rest">
    <rect
      x={width - rest_width}
      y={drawn.top()}
      width={rest_width}
      height={drawn.bottom() - drawn.top()}
    />
    for at, top in drawn.staff_tops key at {
      <path class="sign" d={shape} transform="translate({middle} {top}) scale({drawn.space})"/>
    }
    <text x={middle} y={drawn.top() - 1.4}>{beats.with_noun("beat", "beats")}</text>
  </g>
}

view Marks(line: Line, drawn: Engraving, width: F64) {
  above = drawn.top() - 1.4

  <text class="dynamic" x={width - rest_width - 16.0} y={above}>{line.dynamic.name}</text>
  if line.opens_repeat { <RepeatBar drawn={drawn} x={8.0} facing={1.0}/> }
  if line.closes_repeat {
    <RepeatBar drawn={drawn} x={width - 0.5} facing={-1.0}/>
  }
  if line.has_segno {
    <path class="sign segno" d={segno} transform="translate(13 {above + 0.6}) scale(1.2)"/>
  }
  if line.leap != :onward {
    <text class="leap" x={width - rest_width - 2.0} y={above}>{line.leap.mark}</text>
  }
}

// The thick bar is at `x`, and the thin bar and the dots are on the side that's repeated.
view RepeatBar(drawn: Engraving, x: F64, facing: F64) {
  <g class="repeat-bar" class.closing={facing < 0.0}>
    <path stroke-width="1.1" d="M{x} {drawn.top()}V{drawn.bottom()}"/>
    <path stroke-width="0.3" d="M{x + facing * 1.3} {drawn.top()}V{drawn.bottom()}"/>
    for at, top in drawn.staff_tops key at {
      <circle cx={x + facing * 2.5} cy={top + 1.5 * drawn.space} r="0.5"/>
      <circle cx={x + facing * 2.5} cy={top + 2.5 * drawn.space} r="0.5"/>
    }
  </g>
}
