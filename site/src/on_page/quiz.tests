// What the quiz says and scores, and that the slide waits for it.
import test_tabs { BrowserTab, css, wait }
import ./helpers {
  canvas, caption_of, grow_pegmatite, guess_line, middle_of_letter, open_unlit, solidify,
}

with test_tabs

const prompt = "Look for a grain's own flat faces, or for one grain inside the other."

// A letter hides the slide under it, so this points just beyond each of its four sides, and gives
// the caption that comes up most.
fn caption_at_pin(tab: BrowserTab, letter: Str) -> Text {
  (x, y) = middle_of_letter(tab, letter)
  gap = tab.bounding_box("Grain {letter}").width / 2.0 + 2.0
  var seen = List<Text>()
  for (across, down) in [(gap, 0.0), (-gap, 0.0), (0.0, gap), (0.0, -gap)] {
    tab.point_at(canvas, x + across, y + down)
    wait(250ms)
    seen.push(caption_of(tab))
  }

  seen.max_by(words => seen.count(other => other == words)) else panic("there's a caption")
}

fn figures(tab: BrowserTab) -> List<Text> {
  tab.texts(css(".degrees")) + tab.texts(css(".share")) + tab.texts(css(".leftovers li"))
}

test "the quiz marks each answer by the times that it then shows, and keeps the score" {
  set_time_limit(8m)
  tab = open_unlit()
  solidify(tab)
  tab.click("Ask me")
  var right = 0
  for count in 1..=8 {
    wait(500ms)
    tab.point_at(canvas, tab.bounding_box(canvas).width / 2.0, 50.0)
    wait(250ms)
    expect caption_of(tab) == "Which began first, A or B?"
    expect tab.count(css(".candidate small")) == 0 and tab.count(css(".first")) == 0

    tab.click("Grain A")
    wait(500ms)
    times = tab.texts(css(".candidate small")).filter_map(text => text.cut(' ').0.to_float())
    is_right = times[0] < times[1]
    if is_right { right += 1 }
    expect tab.has_text(
      css(".quiz p"),
      if is_right { "Right, A began first." } else { "No, B began first." },
    )
    expect tab.texts(css(".first b")) == [if is_right { "A" } else { "B" }]
    expect tab.texts(css(".score")) == ["{right} of {count}"]
    tab.click("Next pair")
  }

  expect 0 < right < 8

  tab.click("Gabbro")
  wait(500ms)
  expect tab.count(css(".score")) == 0 and tab.count(css(".pin")) == 0
}

test "a guess and a pair that's been answered each say so, and don't count, until a new melt" {
  set_time_limit(4m)
  practice = "Practice: you've answered this pair already."
  tab = open_unlit()

  grow_pegmatite(tab)
  for button in ["Ask me", "Done", "Ask me"] {
    tab.click(button)
    wait(500ms)
    expect not tab.is_visible(practice) and tab.count(css(".score")) == 0
  }

  // The page doesn't name a pair, but each one's two births tell it from the others here.
  var marks = Map<List<Text>, Bool?>(), practice_verdicts = Set<Bool>()
  for _ in 0..12 {
    (opened_as_practice, is_guess) = (tab.is_visible(practice), tab.is_visible(guess_line))
    expect opened_as_practice or tab.is_visible("Hint") != is_guess
    expect tab.texts(css(".quiz p span")) == [if is_guess { "" } else { prompt }]
    tab.click("Grain A")
    wait(500ms)
    pair = tab.texts(css(".candidate small")).sorted()
    is_right = tab.texts(css(".first b")) == ["A"]
    expect opened_as_practice == marks.has(pair) and tab.is_visible(practice) == marks.has(pair)
    expect tab.is_visible(guess_line) == is_guess and not (is_guess and opened_as_practice)
    if marks.has(pair) {
      practice_verdicts.add(is_right)
    } else {
      marks[pair] = if is_guess { none } else { is_right }
    }

    expect tab.has_text(
      css(".quiz p"),
      if is_right { "Right, A began first." } else { "No, B began first." },
    )
    expect caption_of(tab).contains("Replaying the record: ")
    counted = marks.values().filter_map(mark => mark)
    expect tab.texts(css(".score")).first()
      == if counted.is_empty() { none } else { "{counted.count(mark => mark)} of {counted.size}" }
    tab.click("Next pair")
    wait(500ms)
  }

  expect practice_verdicts.size == 2
  expect 0 < marks.count((_, mark) => mark is none) < marks.size

  grow_pegmatite(tab)
  tab.click("Ask me")
  wait(500ms)
  expect tab.count(css(".pin")) == 2 and tab.count(css(".score")) == 0
  expect not tab.is_visible(practice)
}

test "the panel's two buttons choose, and then describe, the grains under their letters" {
  set_time_limit(8m)
  tab = open_unlit()
  solidify(tab)
  tab.click("Ask me")
  for (letter, color) in [("A", "yellow"), ("B", "blue")] {
    wait(500ms)
    tab.click(css(".candidate", text: "{letter}Outlined in {color}"))
    wait(10s)
    first = tab.texts(css(".first b"))[0]
    verdict = if first == letter { "Right" } else { "No" }
    expect tab.has_text(css(".quiz p"), "{verdict}, {first} began first.")

    (names, births) = (tab.texts(css(".candidate span")), tab.texts(css(".candidate small")))
    for index, pinned in ["A", "B"] {
      expect caption_at_pin(tab, pinned)
        == "{names[index]}, which began after {births[index].replace(" s, ", " s, at ")}"
    }

    tab.click("Next pair")
  }
}

test "the slide waits for the quiz, which can be replayed only after an answer" {
  set_time_limit(8m)
  tab = open_unlit()
  wait(18s)
  tab.click("Ask me")
  wait(500ms)
  paused = figures(tab)
  tab.click("Fast")
  wait(2s)
  expect tab.count(css(".pin")) == 2 and not tab.is_visible("Replay")

  tab.click("Grain B")
  wait(10s)
  expect caption_of(tab) == "The slide waits until you're done with the quiz."

  // A second choice changes neither the verdict nor the score.
  marked = tab.texts(css(".quiz"))
  tab.click("Grain A")
  wait(10s)
  expect tab.texts(css(".quiz")) == marked
  tab.click("Replay")
  wait(500ms)
  expect caption_of(tab).contains("Replaying the record: ") and figures(tab) == paused

  tab.click("Done")
  wait(2s)
  expect tab.count(css(".pin")) == 0 and tab.has_text(css(".score"), " of 1")
  expect figures(tab)[0] != paused[0] and not caption_of(tab).contains("Replaying")
}

test "a fresh melt has nothing to ask about" {
  set_time_limit(2m)
  tab = open_unlit()
  tab.click("Diorite")
  tab.click("Ask me")
  wait(1s)
  expect tab.is_visible(
    "There's no pair to ask about yet. Grow more large grains, or pour a new melt."
  )
}

test "a student whose slide has frozen with nothing to ask about is told to pour another" {
  set_time_limit(2m)
  tab = open_unlit()
  for label in ["Alumina", "Iron, magnesia"] { tab.type(label, "0") }
  for label in ["Soda, lime", "Potash"] { tab.type(label, "40") }
  tab.click("Pour this mix")
  wait(500ms)
  tab.click("Quench")
  wait(4s)
  expect caption_of(tab).contains("volcanic glass, with 0 grains. Try the quiz")
  tab.click("Ask me")
  wait(1s)
  expect tab.has_text(css("body"), "pour a new melt")
}
