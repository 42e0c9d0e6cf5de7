// The panel where equivalences are turned on and off, added and removed.
import icons { Icon }
import widgets/combobox
import ../rules/effects { Join }
import ../rules/spelling
import ../rules/tuning { Setting }
import ../saved

pub view Equivalences(joins: [Join]) {
  <section class="card stack" aria-label="Equivalences">
    <hgroup>
      <h2>"Differences to overlook"</h2>
      <p>"Capitals, accents and punctuation never matter."</p>
    </hgroup>
    <ul class="switches" tabindex="-1">
      for setting in saved.settings key setting.equivalence {
        if setting.equivalence is :ignored_word(_) { continue }
        <Switch setting={setting} needed_by={joins.count(it => it.needs.has(setting.equivalence))}/>
      }
    </ul>
    <AddLetters/>
    <div>
      <label for="ignored">"Words to ignore"</label>
      <combobox.MultiSelect
        id="ignored"
        allows_custom={true}
        options={[]}
        chosen={tuning.ignored_words(saved.settings)
          .map(word => combobox.Option { value: word, label: word })}
        on.change={saved.set_ignored_words(value.map(it => it.value))}
      />
    </div>
  </section>
}

view Switch(setting: Setting, needed_by: Int) {
  live label = setting.equivalence.label()

  <li>
    <label>
      <input
        type="checkbox"
        role="switch"
        checked={setting.is_on}
        on.change={saved.turn(setting.equivalence, checked)}
      />
      {@label}
    </label>
    if needed_by > 0 {
      <span class="badge primary">{needed_by.with_noun("match", "matches")}</span>
    }
    if setting.equivalence is :letters(_) {
      <button
        class="ghost icon small"
        aria-label="Remove {@label}"
        on.click={saved.remove_equivalence(setting.equivalence)}
      >
        <Icon name={icons.x}/>
      </button>
    }
  </li>
}

view AddLetters() {
  var typed = ""
  var is_refused = false

  fn add() {
    if spelling.read_letters(@typed) is some(equivalence) {
      saved.turn(equivalence, true)
      @typed = ""
    } else {
      @is_refused = true
    }
  }

  <form class="add-letters" on.submit={add()}>
    <label>
      "Letters that are the same"
      <input placeholder="kh = x" value={edit @typed} on.input={@is_refused = false}/>
    </label>
    <button disabled={@typed.is_blank()}>"Add"</button>
    if @is_refused {
      <small class="danger" role="alert">"Give two different spellings, as in kh = x."</small>
    }
  </form>
}
