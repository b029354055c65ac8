import icons { Icon }
import ../state/design
import ../state/viewing
import ./project_menu { ProjectMenu }

pub view Masthead() {
  <header class="masthead">
    <svg class="logo" viewBox="0 0 32 32" aria-hidden="true">
      <rect width="32" height="32" rx="7"/>
      <path d="M 8 8 H 24 A 16 16 0 0 1 8 24 Z"/>
    </svg>
    <h1>"Kitchen Cabinet Run Planner"</h1>
    <div class="row end">
      <ProjectMenu/>
      <button
        class="ghost icon"
        aria-label="Undo"
        data-tip="Undo"
        disabled={not design.can_undo}
        on.click={design.step_back()}
      >
        <Icon name={icons.undo_2}/>
      </button>
      <button
        class="ghost icon"
        aria-label="Redo"
        data-tip="Redo"
        disabled={not design.can_redo}
        on.click={design.step_forward()}
      >
        <Icon name={icons.redo_2}/>
      </button>
      <button
        class="ghost icon wide-only"
        aria-label="Help"
        data-tip="Help"
        on.click={viewing.set_help(true)}
      >
        <Icon name={icons.circle_question_mark}/>
      </button>
      <div class="segmented" role="group" aria-label="Page">
        <button aria-pressed={not viewing.is_ordering} on.click={viewing.set_ordering(false)}>
          "Design"
        </button>
        <button aria-pressed={viewing.is_ordering} on.click={viewing.set_ordering(true)}>
          "Order list"
        </button>
      </div>
    </div>
  </header>
}
