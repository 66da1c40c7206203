// Says that some of the work that's saved in the browser couldn't be read.
import browser
import icons { Icon }
import widgets/dialog
import ../store/unread

pub view UnreadNotice() {
  if unread.texts.is_empty() { return }
  <div class="alert warning unread">
    <p role="alert">
      "Some of the work saved in this browser couldn't be read. Its text is kept until you discard it. If you have a copy in a file, open that."
    </p>
    <div class="row">
      <button on.click={Files.download(File([unread.texts.join("\n\n")], "Unread work.txt"))}>
        <Icon name={icons.download}/>"Save the unread text"
      </button>
      <button class="ghost" on.click={ask_to_discard(unread.texts)}>"Discard it…"</button>
    </div>
  </div>
}

action ask_to_discard(texts: List<Text>) {
  skip if running

  detail =
    "It will be gone from this device, unless you've saved it to a file. This can't be undone."
  if await dialog.confirm(
    "Discard the unread text?",
    detail: detail,
    accept: "Discard",
    is_destructive: true,
  ) {
    unread.discard(texts)
  }
}
