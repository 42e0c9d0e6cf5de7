// Copying and downloading an output.
import browser
import icons { Icon }
import widgets/toasts
import ../rules/outputs { Grid }

pub type Destination = clipboard | file

// The caller builds its grid only when one of these is pressed, and passes it to `send`.
pub view TakeAway(on.send: Destination) {
  <div class="row end">
    <button on.click={on.send(:clipboard)}><Icon name={icons.clipboard_copy}/>"Copy all"</button>
    <button class="primary" on.click={on.send(:file)}>
      <Icon name={icons.download}/>"Download CSV"
    </button>
  </div>
}

pub action send(destination: Destination, file_name: Text, grid: Grid) {
  queue if running

  match destination {
    // Without the byte-order mark, Excel garbles accented names.
    :file => Files.download(File(["\u{feff}{outputs.write(grid, ',')}"], file_name))
    :clipboard => if await Clipboard.write(outputs.write(grid, '\t')) {
      toasts.show("Copied. Paste it into a spreadsheet.", kind: :success)
    } else {
      toasts.show("This browser wouldn’t copy it. Download it instead.", kind: :error)
    }
  }
}
