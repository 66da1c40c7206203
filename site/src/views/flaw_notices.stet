import ../store/parcels

// Warns of each parcel that has a flaw, whether or not it's the one that's open.

pub view FlawNotices() {
  <div id="flaws">
    for folder in parcels.folders {
      if folder.flaw is none { continue }
      <div class="alert warning flaw">
        <p role="alert">
          "“{folder.name}” was opened from a copy, but part of it couldn't be read. Something may be missing, so check its stones and pairs before you rely on its yields."
        </p>
        <button
          class="ghost"
          aria-label="Dismiss the warning about “{folder.name}”"
          on.click={parcels.dismiss_flaw(folder.id)}
        >
          "Dismiss"
        </button>
      </div>
    }
  </div>
}
