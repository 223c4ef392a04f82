// Finds what README.md prints, for the scripts that run it.

const page: Str = embed "../README.md"

// Returns each indented block in a section, without its indent.
pub fn blocks_under(heading: Str) -> List<Text> {
  rest = page.cut_text("\n## {heading}\n").1 else panic("README.md has no section {heading}")
  paragraphs = rest.cut_text("\n## ").0.split_text("\n\n")
  paragraphs.filter_map(it => it.strip_prefix("    ")?.replace("\n    ", "\n"))
}
