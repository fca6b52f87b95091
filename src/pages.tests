// Reads a page of a transcript, for tests.
import ./transcript { Page }

pub fn lines_of(page: Page) -> List<Text> {
  lines = page.excerpts.flat_map(excerpt => excerpt.text().lines().map(line => "{line}\n"))
  expect lines.size == page.line_count
  lines
}
