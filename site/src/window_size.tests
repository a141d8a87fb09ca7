// Keeps the stylesheets' copies of each query the same as the one that has the name.
const sources: [(Str, Str)] = embed "../src/"
const shared_styles: Str = embed "../style.css"

data MediaRule { file: Text, line_above: Text, query: Text }

// The rules in every stylesheet that depend on the window's size.
fn size_rules() -> List<MediaRule> {
  var rules = media_rules("style.css", shared_styles)
  for (file, text) in sources {
    if file.ends_with(".css") { rules += media_rules(file, text) }
  }

  rules.filter(rule => rule.query.contains("width") or rule.query.contains("height"))
}

fn media_rules(file: Str, styles: Str) -> List<MediaRule> {
  pieces = styles.split_text("@media").list()
  List.filled_by(pieces.size - 1, index => MediaRule {
    file,
    line_above: pieces[index].trim().lines().last() else "",
    query: pieces[index + 1].cut('{').0.words().list().join(" "),
  })
}

fn MediaRule.is_copy_of(self, size: WindowSize) -> Bool {
  @line_above.trim() == "/* WindowSize.{size.name} */" and @query == size.query()
}

test "every query about the window's size is an exact copy of the one that it names" {
  expect size_rules().filter(rule => not WindowSize.all.any(size => rule.is_copy_of(size))) == []
}

test "every size has some styles" {
  size = each(WindowSize.all)
  expect size_rules().any(rule => rule.is_copy_of(size))
}
