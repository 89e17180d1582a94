// The example in README.md is read from that page, so that the two can't drift apart.
import server/scenarios
import ./client { await_tug, connect, expect_ending, play, send, with_server }

with scenarios

const readme: [u8] = embed "../../README.md"

// The indented blocks under one of the page's headings, each as lines without that indent.
fn blocks_under(heading: Str) -> List<List<Text>> {
  page = readme.utf8_lossy()
  rest = page.cut_text("## {heading}\n").1 else panic("README.md has this heading")
  paragraphs = rest.cut_text("\n## ").0.split_text("\n\n")
  paragraphs
    .filter(text => text.starts_with("    "))
    .map(text => text.lines().map(line => "{line[4..]}"))
}

test "the first ship in README.md is built just as it's shown" {
  [steps, tried, shelved] = blocks_under("Your first ship") else panic("the example has 3 blocks")
  with_server(() => {
    connect("ann")
    for step in steps[1..] {
      (line, reply) = step.cut_text("  ")
      expect send("ann", line).lines().first() == reply?.trim()
    }

    expect_ending(send("ann", "try"), tried.map(line => line[..]))
    _ = play("ann", ["release"])
    expect_ending(await_tug("ann"), shelved.map(line => line[..]))
  })
}
