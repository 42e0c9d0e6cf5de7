// The frame around every screen.
import calls { CallError }
import icons { Icon }
import router
import site
import widgets/dialog
import widgets/toasts
import widgets/tooltips
import ./keys
import ./saved
import ./desk
import ./screens/confirm
import ./screens/correction { CorrectionDialog }
import ./screens/paste
import ./screens/results
import ./screens/tune

// Relief offices often lose their connection, so the page opens without one after its first visit.
const config = site.Config { offline: site.Offline {} }

pub view Frame(children: view()) {
  <div class="shell" on.keydown={keys.press(event)}>
    <header>
      <a class="brand" href="/"><Icon name={icons.map_pin_check}/>"Place Name Matcher"</a>
      <nav aria-label="Steps">
        <a href="/" aria-current={current("")}><Icon name={icons.clipboard_paste}/>"Paste"</a>
        <a href="/tune" aria-current={current("tune")}>
          <Icon name={icons.sliders_horizontal}/>"Tune"
        </a>
        <a href="/confirm" aria-label="Confirm" aria-current={current("confirm")}>
          <Icon name={icons.list_checks}/>"Confirm"
          if desk.open_count > 0 { <span class="badge warning">{desk.open_count}</span> }
        </a>
        <a href="/results" aria-current={current("results")}>
          <Icon name={icons.table_2}/>"Results"
        </a>
      </nav>
      <div class="row history">
        <button
          class="ghost icon"
          aria-label="Undo"
          data-tip="Undo"
          disabled={not saved.can_undo}
          on.click={saved.undo_last()}
        >
          <Icon name={icons.undo_2}/>
        </button>
        <button
          class="ghost icon"
          aria-label="Redo"
          data-tip="Redo"
          disabled={not saved.can_redo}
          on.click={saved.redo_last()}
        >
          <Icon name={icons.redo_2}/>
        </button>
      </div>
    </header>
    <main class="desk">children()</main>
    <CorrectionDialog/>
    <dialog.ConfirmDialog/>
    <toasts.ToastList/>
    <tooltips.Tooltips/>
  </div>
}

fn current(segment: Str) -> Literal? {
  if (router.segments().first() else "") == segment { "page" } else { none }
}

view NotFound(error: CallError) at else in Frame {
  <div class="empty">
    <h1>{error.message}</h1>
    <a class="button" href="/">"Back to the start"</a>
  </div>
}
