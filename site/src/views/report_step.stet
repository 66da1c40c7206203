// The last step: what the parcel yielded, and what to ask the cutter.
import browser
import icons { Icon }
import widgets/toasts
import ../desk
import ../rules/measures { carats }
import ../rules/questions { Question, questions }
import ../rules/totals { parcel_yield, totals }
import ../rules/wording { about_yields }
import ./norms_form { NormsForm }
import ./yields_table { YieldsTable }

pub view ReportStep(parcel_name: Str) {
  var is_setting_norms = false

  norms = desk.parcel.norms

  <Summary/>
  <div class="report">
    <section class="sheet">
      <header>
        <h2>"Yields"</h2>
        <button class="ghost" on.click={Window.print()}><Icon name={icons.printer}/>"Print"</button>
      </header>
      <YieldsTable/>
      <p class="muted norms">
        "Usual yields are taken as {norms.faceted.text()} for faceted stones and {norms.cabochon.text()} for cabochons. "
        <button class="link" on.click={@is_setting_norms = true}>"Change these"</button>
      </p>
    </section>
    <Questions parcel_name={parcel_name}/>
  </div>
  if @is_setting_norms { <NormsForm on.close={@is_setting_norms = false}/> }
}

view Summary() {
  live sums = totals(desk.parcel)

  <dl class="stats">
    <div>
      <dt>"Rough out"</dt>
      <dd>{carats(@sums.out)}</dd>
      <dd>{desk.parcel.rough.size.with_noun("piece", "pieces")}</dd>
      if @sums.handed_back > 0 { <dd>"{carats(@sums.handed_back)} handed back uncut"</dd> }
    </div>
    <div>
      <dt>"Polished back"</dt>
      <dd>{carats(@sums.polished)}</dd>
      <dd>"{@sums.paired_count} of {desk.parcel.polished.size} confirmed"</dd>
    </div>
    <div>
      <dt>
        "Yield of confirmed pairs" if not desk.parcel.lots.is_empty() { " and lots" }
      </dt>
      if parcel_yield(desk.parcel, desk.ranking) is some(figure) {
        <dd>{figure}</dd>
        <dd>"{carats(@sums.paired_polished)} from {carats(@sums.paired_out)}"</dd>
      } else {
        <dd>"–"</dd>
        <dd>"Confirm a pair to see it"</dd>
      }
    </div>
  </dl>
}

action copy_questions(parcel_name: Text, asked: List<Question>) {
  skip if running

  var lines: List<Text> = [parcel_name]
  for index, question in asked { lines.push("{index + 1}. {question.text()}") }
  if await Clipboard.write(lines.join("\n\n")) {
    toasts.show("Copied, ready to paste into a message.", kind: :success)
  } else {
    toasts.show("This browser wouldn't copy them.", kind: :warning)
  }
}

view Questions(parcel_name: Str) {
  live asked = questions(desk.parcel, desk.ranking)

  <section class="sheet">
    <header>
      <h2>"To ask the cutter"</h2>
      if not @asked.is_empty() {
        <button
          class="ghost"
          aria-label="Copy the questions"
          on.click={copy_questions(parcel_name, @asked)}
        >
          <Icon name={icons.copy_icon}/>"Copy"
        </button>
      }
    </header>
    if desk.parcel.polished.is_empty() {
      <p class="empty">"There's nothing to ask until the polished stones are entered."</p>
    } else if not @asked.is_empty() {
      <ol class="questions">
        for index, question in @asked key index {
          <li><h3>{question.topic.heading}</h3><p>{question.text()}</p></li>
        }
      </ol>
    } else if desk.ranking.findings.is_empty() {
      <p class="empty">"Every stone is accounted for, and there's nothing to ask."</p>
    } else {
      <p class="empty">
        "There's nothing to ask so far. Confirm the rest of the pairs to be sure."
      </p>
    }
    <p class="about">{about_yields}</p>
  </section>
}
