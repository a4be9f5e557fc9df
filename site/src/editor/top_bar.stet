// The bar along the top of the page.
import icons { Icon }
import ./project

pub view TopBar() {
  <header>
    <h1><Icon name={icons.mountain_snow}/><span>"Animated Trek Map"</span></h1>
    <button
      class="ghost icon"
      aria-label="Undo"
      data-tip="Undo"
      disabled={not project.can_undo}
      on.click={project.undo_change()}
    >
      <Icon name={icons.undo_2}/>
    </button>
    <button
      class="ghost icon"
      aria-label="Redo"
      data-tip="Redo"
      disabled={not project.can_redo}
      on.click={project.redo_change()}
    >
      <Icon name={icons.redo_2}/>
    </button>
  </header>
}
