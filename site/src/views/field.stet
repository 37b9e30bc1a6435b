// One input, which can be typed or slid.
import widgets/toasts
import ../rules/inputs { Input }
import ../state
import ../words/labels
import ./tie_slider { TieLinks, TieSlider }

// What's being typed, what it reads as if it's allowed, and the value from before the typing began.
data Draft { text: Text, typed: Int?, value_before: Int }

// Typing 500 passes through 50, which mustn't be left behind if 500 is refused.
fn Draft.value(self) -> Int { @typed else @value_before }

fn read_entry(text: Str, input: Input) -> Int? {
  number = try labels.unit(input).parse(text)
  if input.allows(number) { number } else { none }
}

pub view Field(input: Input) {
  var draft: Draft? = none
  live current = state.pair.get(input)
  live solution = state.solution(input)
  live label = labels.label(state.pair, input)
  live unit = labels.unit(input)
  live allowed = labels.allowed_range(input)
  live is_invalid = @draft is some(draft) and draft.typed is none
  live advice = if @draft is some(draft) { @unit.advice(draft.text) } else { none }

  // A link or another tab may change the value in the middle of the typing.
  task drop_stale_draft {
    restart on @current

    if @draft?.value() != @current { @draft = none }
  }

  fn type_in(text: Str) {
    value_before = @draft?.value_before else @current
    next = Draft { text, typed: read_entry(text, input), value_before }
    state.set(input, next.value())
    @draft = next
  }

  fn pick(value: Int) {
    @draft = none
    state.set(input, value)
  }

  fn finish_typing() {
    if @advice is some(advice) {
      toasts.show("{advice} {@label} is still {@unit.show(@current)}.")
    } else if @is_invalid {
      toasts.show("{@label} can be {@allowed}, so it’s still {@unit.show(@current)}.")
    }

    @draft = none
    state.finish_step()
  }

  <div class="entry">
    <label>
      <span>{labels.short_label(input)}<small class="muted">{labels.hint(input)}</small></span>
      <span class="input">
        if not @unit.prefix.is_empty() { <span class="muted">{@unit.prefix}</span> }
        <input
          inputmode="decimal"
          autocomplete="off"
          aria-label={@label}
          aria-invalid={@is_invalid}
          value={@draft?.text else @unit.digits(@current)}
          on.input={type_in(value)}
          on.blur={finish_typing()}
          on.keydown.enter={finish_typing()}
        />
        if not @unit.beside.is_empty() { <span class="muted">{@unit.beside}</span> }
      </span>
    </label>
    <TieSlider solution={@solution} on.pick={pick(value)}/>
    <small class="ties">
      if @is_invalid {
        <span class="danger" role="alert">{@advice else "Enter {@allowed}."}</span>
      } else {
        <TieLinks solution={@solution} on.pick={pick(value)}/>
      }
    </small>
  </div>
}
