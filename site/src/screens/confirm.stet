// The screen where names are confirmed, from the provinces down.
import ../app { Frame }
import ../desk
import ./stage { Stage }

view Confirm() at "/confirm" in Frame {
  <Stage
    title="Confirm the matches"
    hint="Start at the top. Each answer narrows the choices below it."
  >
    <p>"{desk.open_count} to confirm"</p>
  </Stage>
}
