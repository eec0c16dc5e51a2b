// A student's forecasts, as the panel or a report lays them out.
import ../rules/course { Category, Student }
import ../rules/forecast { Forecast, Reader }
import ../rules/letters { Scale }
import ../rules/numbers { Percent }
import ./cautions { Assumptions }
import ./goal { Goal }
import ./missing_list { MissingList }
import ./what_if { WhatIf }

pub view Forecasts(
  categories: [Category],
  scale: Scale,
  student: Student,
  grade: Percent?,
  reader: Reader,
) {
  live foretold = Forecast(categories, scale, student, grade, reader)

  match reader {
    :teacher => {
      <Goal id="goal" forecast={@foretold}/>
      <MissingList forecast={@foretold} scale={scale}/>
    }
    :parent => {
      <MissingList forecast={@foretold} scale={scale}/>
      <Goal forecast={@foretold}/>
    }
  }
  if @foretold.has_assumptions() { <Assumptions/> }
  if reader == :teacher and @foretold.ahead is some(ahead) {
    <WhatIf
      key={student.id}
      ahead={ahead}
      scale={scale}
      suggested={@foretold.first?.needed() else 100}
    />
  }
}
