// Finds a sheet's columns, however a person typed their headings.
import csv
import ./names { as_seen }

// A heading names a known column if it looks the same, but for the case of A to Z. Fails if two
// name the same one. Other headings are left as they are, so that `Note` and `note` don't clash.
pub fn named_reader(text: Str, known: [Text]) -> csv.Reader {
  var named = csv.named_reader(text, ',')
  named.rename_columns(heading => {
    name = as_seen(heading).lower_ascii()
    if known.has(name) { name } else { heading }
  })

  named
}
