// The quiz's panel, and the letters that it pins on the slide.
import ../picture/eyepiece { Lens }
import ../quiz/clues { Clue }
import ../quiz/quiz { Quiz }
import ../quiz/round { Round }
import ../rules/question { Letter, Question }
import ../world { Request }
import ./caption

var requests: List<Request> = []

pub fn take_requests() -> List<Request> {
  if @requests.is_empty() { [] } else { replace(edit @requests, []) }
}

pub view Examiner(quiz: Quiz) {
  <section class="quiz" tabindex="-1">
    <h2>
      "Which began first?"
      if quiz.counted > 0 {
        <small class="score">"{quiz.right} of {quiz.counted}"</small>
      }
    </h2>
    // These come first and keep their places, so that a second click can't land on anything else.
    <div class="buttons">
      <button
        class.primary={quiz.round is not some(Round { choice: none, .. })}
        on.click={@requests.push(:ask)}
      >
        if quiz.round is none { "Ask me" } else { "Next pair" }
      </button>
      if quiz.round is not none {
        <button on.click={@requests.push(:close)}>"Done"</button>
      }
      if quiz.round is some(round) and round.offers_hint() {
        <button on.click={@requests.push(:hint)}>"Hint"</button>
      }
      if quiz.round is some(Round { choice: some(_), .. }) {
        <button on.click={@requests.push(:replay)}>"Replay"</button>
      }
    </div>
    if quiz.round is some(round) {
      <Choices round={round}/>
      <p role="status" class="muted">
        if round.is_practice {
          <strong class="practice">"Practice: you've answered this pair already."</strong>
        } else if is_called_a_guess(round) {
          <strong class="guess">"The shapes can't settle this one, so it doesn't count."</strong>
        }
        <span>{remark(round)}</span>
      </p>
    } else {
      <p class="muted">"Read the order of two touching grains from their shapes."</p>
    }
  </section>
}

view Choices(round: Round) {
  for letter in Letter.all {
    birth = round.question.candidate(letter).birth
    is_answered = round.choice is not none
    <button
      class="candidate"
      class.first={is_answered and letter == round.question.answer()}
      aria-disabled={is_answered}
      on.click={@requests.push(:choose(letter))}
    >
      <b class="letter-{letter.name}">{letter.label}</b>
      if is_answered {
        <span>{birth.mineral.label}</span>
        <small>"{caption.time_of(birth.tick)}, {birth.degrees.with_commas()} °C"</small>
      } else {
        // With the minerals' names, a student could answer from the chart without looking.
        <span>
          if letter is :a { "Outlined in yellow" } else { "Outlined in blue" }
        </span>
      }
    </button>
  }
}

fn is_called_a_guess(round: Round) -> Bool { not round.is_practice and not round.is_fair() }

fn remark(round: Round) -> Text {
  choice = round.choice else return advice(round)
  first = round.question.answer()
  verdict = if choice == first { "Right" } else { "No" }
  said = "{verdict}, {first.label} began first. {what_shapes_show(round)}"
  if lesson(round.question) is some(more) { "{said} {more}" } else { said }
}

fn advice(round: Round) -> Text {
  if is_called_a_guess(round) { return "" }
  match round.clue?.kind {
    some(:face) if round.is_hinted => "One has its own flat face along the marked line."
    some(:inclusion) if round.is_hinted => "One is mostly enclosed by the other."
    else => "Look for a grain's own flat faces, or for one grain inside the other."
  }
}

fn what_shapes_show(round: Round) -> Text {
  Clue { kind, grain } = round.clue else return "The shapes give no clear clue."
  if not round.is_fair() {
    return "The shapes mislead here: they point to {grain.label}."
  }

  match kind {
    :face => "They meet along {grain.label}'s own flat faces."
    :inclusion => "{grain.label} is mostly enclosed by {grain.other().label}."
  }
}

fn lesson(asked: Question) -> Text? {
  (early, late) = (asked.older().birth.mineral, asked.younger().birth.mineral)
  if early == late { return none }
  if early.hottest < late.hottest {
    return "That's unusual, since {late.name} can start in a hotter melt."
  }

  "{early.label} can start in a hotter melt than {late.name}."
}

pub view Pins(round: Round, lens: Lens) {
  for letter in Letter.all {
    percent = (lens.spot_of(round.framing.pins[Int(letter)]) + 1) * 50
    <button
      class="plain pin letter-{letter.name}"
      aria-label="Grain {letter.label}"
      style.left="{percent.x}%"
      style.top="{percent.y}%"
      on.click={@requests.push(:choose(letter))}
    >
      {letter.label}
    </button>
  }
}
