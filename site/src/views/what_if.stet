// A chart of the course grade against the score on the remaining work, with a slider to try one.
import ../rules/letters { Scale }
import ../rules/numbers { Percent, WholePercent }
import ../rules/outlook { Outlook }
import ./figures { LetterBadge }

// The plot's size in the drawing's units. The labels are outside it.
const width = 260.0
const height = 120.0
const label_height = 9.0

// The grades at the bottom and the top of the plot.
data Span { low: Percent, high: Percent }

// A letter's stripe across the plot. `cutoff` is none if that's below the plot.
data Band { key name: Text, top: F64, bottom: F64, cutoff: Percent? }

// The slider rests at `suggested` until it's moved.
pub view WhatIf(ahead: Outlook, scale: Scale, suggested: WholePercent) {
  var tried: WholePercent? = none
  live score: WholePercent = @tried else suggested
  live grade = ahead.grades[@score]

  <section>
    <p id="what-if">
      "With " <b>"{@score}%"</b> " on what's left: " <b>"{@grade}% "</b>
      <LetterBadge name={scale.name_for(@grade)}/>
    </p>
    <Chart ahead={ahead} scale={scale} score={@score}/>
    <input
      type="range"
      aria-label="Score on the remaining work"
      min="0"
      max="100"
      value={@score}
      on.input={@tried = value}
    />
  </section>
}

view Chart(ahead: Outlook, scale: Scale, score: WholePercent) {
  span = Span { low: ahead.grades[0] - 2, high: ahead.grades[100] + 2 }

  <svg
    viewBox="-30 0 320 120"
    role="img"
    aria-label="The final grade could be from {ahead.grades[0]}% to {ahead.grades[100]}%"
  >
    for band in bands(scale, span) {
      <g data-letter={band.name}>
        <rect y={band.top} width={width} height={band.bottom - band.top}/>
        if band.bottom - band.top >= label_height {
          <text class="name" x={width + 6.0} y={(band.top + band.bottom) / 2.0}>{band.name}</text>
          if band.cutoff is some(cutoff) {
            <text class="cutoff" x="-5" y={band.bottom}>"{cutoff}"</text>
          }
        }
      </g>
    }
    for letter in scale.letters {
      if span.low < letter.cutoff < span.high {
        <line class="step" x2={width} y1={span.y(letter.cutoff)} y2={span.y(letter.cutoff)}/>
      }
    }
    <line class="guide" x1={x(score)} x2={x(score)} y1={span.y(ahead.grades[score])} y2={height}/>
    <polyline
      points={List.filled_by(101, at => "{x(at)},{span.y(ahead.grades[at]).to_fixed(1)}").join(" ")}
    />
    <circle cx={x(score)} cy={span.y(ahead.grades[score])} r="4.5"/>
  </svg>
}

fn x(score: Int) -> F64 { F64(score) * width / 100.0 }

fn Span.y(self, grade: Percent) -> F64 {
  height * F64((@high - grade.clamp(@low, @high)).units) / F64((@high - @low).units)
}

// B+, B and B- share a band, since there's no room to label each.
fn bands(scale: Scale, span: Span) -> List<Band> {
  var found = List<Band>()
  for letter in scale.letters {
    name = letter.name.first_bytes(1)
    if found.last()?.name == name { _ = found.pop() }
    cutoff = if letter.cutoff > span.low { some(letter.cutoff) } else { none }
    found.push(Band {
      name,
      top: found.last()?.bottom else 0.0,
      bottom: span.y(letter.cutoff),
      cutoff,
    })
  }

  found.push(Band {
    name: letters.failing,
    top: found.last()?.bottom else 0.0,
    bottom: height,
    cutoff: none,
  })

  found.filter(band => band.bottom > band.top)
}
