// Small views that several screens use.
import editing { Draft }
import locale
import text_search
import time
import widgets/combobox
import widgets/dialog
import ../../share/dates
import ../../share/form_choices { Choice }
import ../../src/history { Line }
import ../../src/passages { Passage }
import ../../src/records { Reason }

// An input and its label. If what's typed is refused, Stet puts the reason after the label, inside
// the div.
pub view Field(label: Str, ...input) {<div><label>{label} <input .../></label></div>}

pub view MarketField(label: Str, markets: [Choice], ...select) {
  <div>
    <label>
      {label}
      <select required ...>
        <option value="">"Choose…"</option>
        for market in markets { <option value={market.id}>{market.name}</option> }
      </select>
    </label>
  </div>
}

// A field in which one of many choices is found by typing.
pub view Picker(label: Str, choices: [Choice], edit id: Draft<Text?>) {
  var search = ""
  live saved =
    choices.first_where(choice => choice.id == @id.text()).map(choice => option_for(choice))

  <div class="picker">
    <label>
      {label}
      <combobox.SelectField
        value={edit @id}
        options={matching(choices, @search)}
        saved={@saved}
        on.search={@search = value}
        placeholder="Type to search"
        required
      />
    </label>
  </div>
}

pub fn option_for(choice: Choice) -> combobox.Option {
  combobox.Option { value: choice.id, label: choice.name }
}

// A combobox draws every option that it's given, so this stops at a hundred.
pub fn matching(choices: [Choice], search: Str) -> List<combobox.Option> {
  words = search.words().list()
  var found = choices.filter(choice => words.all(word => text_search.contains(choice.name, word)))
  found.truncate(100)
  found.map(choice => option_for(choice))
}

// A stray click outside doesn't close this, since that would lose what has been typed.
pub view FormDialog(title: Str, on.close, children: view()) {
  <dialog.AlertDialog class="form-dialog" aria-label={title} on.close={on.close()}>
    <h2>{title}</h2>
    children()
  </dialog.AlertDialog>
}

pub view DialogButtons(accept: Str, on.cancel) {
  <footer>
    <button type="button" on.click={on.cancel()}>"Cancel"</button>
    <button class="primary">{accept}</button>
  </footer>
}

// Asks why, before a step that's kept on record.
pub view ReasonDialog(title: Str, effect: Str, accept: Str, on.send: Reason, on.close) {
  fn send(reason: Reason) {
    await on.send(reason)
    await on.close()
  }

  <FormDialog title={title} on.close={on.close()}>
    <form on.submit={await send(form)}>
      <p class="muted">{effect}</p>
      <ReasonField/>
      <DialogButtons accept={accept} on.cancel={on.close()}/>
    </form>
  </FormDialog>
}

pub view ReasonField() {
  <div>
    <label>
      "For the record"
      <textarea name="reason" placeholder="What happened, and why?" required></textarea>
    </label>
  </div>
}

pub view History(lines: [Line]) {
  <section>
    <h2>"History"</h2>
    <ol class="list history">
      for i, line in lines key lines.size - i {
        <li>
          <div><p>{line.text}</p><small>"{line.author}, {day_and_time(line.at)}"</small></div>
        </li>
      }
    </ol>
  </section>
}

pub view PassageLine(passage: Passage) {
  <span class="passage">
    "In " <a href="/consignments/{passage.id}">{passage.reference}</a>
    ", on the {passage.vessel}, arriving on {dates.long(passage.arrives_on)}"
  </span>
}

pub fn day_of(moment: Moment) -> Text {
  dates.long(locale.local_date(moment, dates.orchard_zone) else time.date(moment))
}

pub fn day_and_time(moment: Moment) -> Text {
  "{day_of(moment)} at {locale.moment_time(moment, zone: dates.orchard_zone)}"
}
