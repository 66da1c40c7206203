const sources: [(Str, Str)] = embed "../"
const shell: Str = embed "../../index.html"
const styles: Str = embed "../../style.css"

// A page test only sees the screens that it visits. This sees every sentence, even one added later.
test "no accusing word is written anywhere in the page" {
  files =
    sources.filter(((name, _)) => not name.ends_with(".tests") and name != "rules/accusing.stet")
  expect files.any(((name, text)) => name == "views/tray.stet" and text.contains("Pairing tray"))
  for (name, text) in files + [("index.html", shell), ("style.css", styles)] {
    // Comments aren't shown, and nor are calls such as `swap_remove`.
    lines = text.replace(".swap", "").lines().filter(line => not line.trim().starts_with("//"))
    expect (name, lines.filter(line => is_accusing(line))) == (name, [])
  }
}
