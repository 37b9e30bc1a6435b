import site
import widgets/dialog
import widgets/toasts
import ./state
import ./views/days { Days }
import ./views/input_panel { InputPanel }
import ./views/method { Method }
import ./views/tipping { Tipping }
import ./views/toolbar { LinkNotice, Toolbar }
import ./views/verdict { Headline, Verdict }
import ./views/years { Years }

const config = site.Config { base: "./" }

// Reset and "Keep it as mine" never replace a family's numbers until they press Replace.
claim before state.start_over() { dialog.confirm returned true }

claim before state.keep_shared() {
  dialog.confirm returned true or state.has_numbers_to_lose returned false
}

view Page() {
  <div class="page">
    <header>
      <hgroup>
        <h1>"Drive, Charge or Refuel"</h1>
        <p>"Which car costs your family less, and what would it take to change that?"</p>
      </hgroup>
      <Toolbar/>
    </header>
    <LinkNotice/>
    <main>
      <div class="answer"><Verdict/></div>
      <aside class="card" aria-label="Your numbers">
        <InputPanel/>
        <p class="running-answer" aria-hidden="true"><Headline pair={state.pair}/></p>
      </aside>
      <div class="results">
        <Tipping/>
        <Years/>
        <Days/>
        <Method/>
      </div>
    </main>
    <dialog.ConfirmDialog/>
    <toasts.ToastList/>
  </div>
}
