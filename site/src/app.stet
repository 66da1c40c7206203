import ./views/tray { Pick, Tray }

view Page() {
  var picked: Pick? = none

  <main>
    <h1>"Rough Out, Polished Back"</h1>
    <Tray picked={@picked} on.pick={@picked = value}/>
  </main>
}
