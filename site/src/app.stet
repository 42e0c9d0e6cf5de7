// The frame around every screen.
import calls { CallError }
import icons { Icon }
import router
import widgets/toasts
import ./desk
import ./screens/confirm
import ./screens/paste

pub view Frame(children: view()) {
  <div class="shell">
    <header>
      <a class="brand" href="/"><Icon name={icons.map_pin_check}/>"Place Name Matcher"</a>
      <nav aria-label="Steps">
        <a href="/" aria-current={current("")}><Icon name={icons.clipboard_paste}/>"Paste"</a>
        <a href="/confirm" aria-label="Confirm" aria-current={current("confirm")}>
          <Icon name={icons.list_checks}/>"Confirm"
          if desk.open_count > 0 { <span class="badge warning">{desk.open_count}</span> }
        </a>
      </nav>
    </header>
    <main class="desk">children()</main>
    <toasts.ToastList/>
  </div>
}

fn current(segment: Str) -> Literal? {
  if (router.segments().first() else "") == segment { "page" } else { none }
}

view NotFound(error: CallError) at else in Frame {
  <div class="empty">
    <h1>{error.message}</h1>
    <a class="button" href="/">"Back to the start"</a>
  </div>
}
