// One input, which can be typed or slid.
import widgets/toasts
import ../rules/inputs { Input }
import ../state
import ../words/entries { Entry }
import ../words/labels
import ./tie_slider { TieLinks, TieSlider }

// What's being typed, what it reads as, and the value from before the typing began.
data Draft { text: Text, entry: Entry, value_before: Int }

// Typing 500 passes through 50, which mustn't be left behind if 500 is refused.
fn Draft.value(self) -> Int {
  if @entry is :taken(value) { value } else { @value_before }
}

pub view Field(input: Input) {
  var draft: Draft? = none
  live current = state.pair.get(input)
  live solution = state.solution(input)
  live label = labels.label(state.pair, input)
  live unit = labels.unit(input)
  live refusal = match @draft?.entry {
    some(:refused(reason)) => some(reason.message(state.pair, input))
    else => none
  }

  // A link or another tab may change the value in the middle of the typing.
  task drop_stale_draft {
    restart on @current

    if @draft?.value() != @current { @draft = none }
  }

  fn type_in(text: Str) {
    value_before = @draft?.value_before else @current
    next = Draft { text, entry: entries.read(text, input), value_before }
    state.set(input, next.value())
    @draft = next
  }

  fn pick(value: Int) {
    @draft = none
    state.set(input, value)
  }

  fn finish_typing() {
    if @refusal is some(refusal) { toasts.show(refusal.afterward) }
    @draft = none
    state.finish_step()
  }

  <div class="entry">
    <label>
      <span>{labels.short_label(input)}<small class="muted">{labels.hint(input)}</small></span>
      <span class="input">
        if not @unit.prefix.is_empty() { <span class="muted">{@unit.prefix}</span> }
        <input
          inputmode="decimal"
          autocomplete="off"
          aria-label={@label}
          aria-invalid={@refusal is not none}
          value={@draft?.text else @unit.digits(@current)}
          on.input={type_in(value)}
          on.blur={finish_typing()}
          on.keydown.enter={finish_typing()}
        />
        if not @unit.beside.is_empty() { <span class="muted">{@unit.beside}</span> }
      </span>
    </label>
    <TieSlider solution={@solution} on.pick={pick(value)}/>
    <small class="ties">
      if @refusal is some(refusal) {
        <span class="danger" role="alert">{refusal.while_typing}</span>
      } else {
        <TieLinks solution={@solution} on.pick={pick(value)}/>
      }
    </small>
  </div>
}
