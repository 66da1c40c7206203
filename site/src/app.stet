import widgets/dialog
import widgets/toasts
import widgets/tooltips
import ./drawing/gems { PolishedGem, RoughGem }
import ./rules/stone { Stone }
import ./store/parcels
import ./store/unread
import ./views/flaw_notices { FlawNotices }
import ./views/parcel_files { ParcelFiles }
import ./views/parcel_menu { NewParcelForm }
import ./views/unread_notice { UnreadNotice }
import ./views/unsaved_warning { UnsavedWarning }
import ./views/workbench { Workbench }

// Neither a parcel nor unread text can be brought back, so they're never deleted without asking.
claim before parcels.discard(_) { dialog.confirm returned true }
claim before unread.discard(_) { dialog.confirm returned true }

view Page() {
  var is_starting = false

  <UnsavedWarning/>
  <Masthead/>
  <main>
    <UnreadNotice/>
    <FlawNotices/>
    if parcels.current is some(folder) {
      if folder.is_example { <ExampleNotice on.start={@is_starting = true}/> }
      <Workbench key={folder.id} folder={folder} on.start={@is_starting = true}/>
    } else {
      <NoParcels on.start={@is_starting = true}/>
    }
  </main>
  <footer>
    <p>"Your parcels stay in this browser, and nothing is sent anywhere."</p>
    <ParcelFiles/>
  </footer>
  if @is_starting { <NewParcelForm on.close={@is_starting = false}/> }
  <dialog.ConfirmDialog/>
  <toasts.ToastList/>
  <tooltips.Tooltips/>
}

view Masthead() {
  sapphire = Stone { kind: :corundum, color: :blue, weight: 100, size: none }

  <header class="masthead">
    <div class="emblem">
      <RoughGem stone={sapphire} number={3} span={600.0}/>
      <PolishedGem stone={sapphire} cut={:cushion} span={800.0}/>
    </div>
    <div>
      <h1>"Rough Out, " <em>"Polished Back"</em></h1>
      <p>"Work out which stone came from which piece, and what to ask the cutter."</p>
    </div>
  </header>
}

view ExampleNotice(on.start) {
  <div class="example">
    <p>"This is a made-up parcel to try. Pick any stone to see where it may have come from."</p>
    <button class="primary" on.click={on.start()}>"Start my own parcel"</button>
  </div>
}

view NoParcels(on.start) {
  <div class="empty">
    <p>"There are no parcels here. Start one when you next take rough to the cutter."</p>
    <div class="row">
      <button class="primary" on.click={on.start()}>"Start a parcel"</button>
      <button on.click={parcels.add_example()}>"Show the example"</button>
    </div>
  </div>
}
