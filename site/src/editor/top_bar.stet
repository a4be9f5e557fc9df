// The bar along the top of the page.
import icons { Icon }
import ./commands
import ./project
import ./recorder { ExportButton }
import ./treks { TrekMenu }

pub view TopBar() {
  <header>
    <h1><Icon name={icons.mountain_snow}/>"Animated Trek Map"</h1>
    <TrekMenu/>
    <button
      class="ghost icon undo"
      aria-label="Undo"
      data-tip="Undo"
      disabled={not project.can_undo}
      on.click={project.undo_change()}
    >
      <Icon name={icons.undo_2}/>
    </button>
    <button
      class="ghost icon"
      aria-label="Redo"
      data-tip="Redo"
      disabled={not project.can_redo}
      on.click={project.redo_change()}
    >
      <Icon name={icons.redo_2}/>
    </button>
    <button class="ghost icon" aria-label="Help" data-tip="Help" on.click={commands.show_help()}>
      <Icon name={icons.circle_question_mark}/>
    </button>
    <ExportButton/>
  </header>
}
