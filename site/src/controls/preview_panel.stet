// The words of the preview that's open. It's apart from the guide, so that a hint stays readable.
import icons { Icon }
import ../names { line_letter }
import ../rules/preview { Outcome }
import ../rules/town { Town }
import ../state/selection
import ./preview_words { describe_journeys, describe_water }

pub view PreviewPanel(town: Town) {
  <div id="preview" aria-live="polite">
    if selection.previewed is some(line) and selection.preview is some(preview) {
      // It may scroll, so the keyboard has to reach it.
      <section key={line} class="preview" aria-labelledby="preview-title" tabindex="0">
        <h3 id="preview-title"><Icon name={icons.eye}/>"Preview of line {line_letter(line)}"</h3>
        <p>{describe_water(town, line, preview)}</p>
        if preview is :goes(outcome) { <Effects town={town} outcome={outcome}/> }
      </section>
    }
  </div>
}

view Effects(town: Town, outcome: Outcome) {
  <ul aria-label="Riders">
    for sentence in describe_journeys(outcome) { <li>{sentence}</li> }
  </ul>
  if not outcome.needs.is_empty() {
    <ul aria-label="Needs">
      for need in outcome.needs {
        tank = town.lines[need.line].tank
        <li>
          "Line {line_letter(need.line)}'s need goes from {need.was} to {need.now}."
          if need.now > tank { " " <strong>"Its tank holds only {tank}!"</strong> }
        </li>
      }
    </ul>
  }
}
