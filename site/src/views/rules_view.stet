// The style rules, to copy or download.
import browser
import icons { Icon }
import extra/code_view
import ../rules/stylesheet
import ../state/studio

const file_name = "type-scale.css"

pub view RulesView() {
  live rules = stylesheet.write(studio.current)

  <div class="handout">
    <header>
      <p>
        "Paste these into your style sheet."
        if studio.current.rhythm.has_grid {
          " The grid uses round(), which browsers have had since 2024."
        }
      </p>
      <button class="small" on.click={Files.download(File([@rules], file_name))}>
        <Icon name={icons.download}/>"Download CSS"
      </button>
    </header>
    <code_view.Code text={@rules} title={file_name} line_numbers={false}/>
  </div>
}
