// The whole survey at a glance, with a row for each question and a column for each interview.
import extra/data_table/pagination { Pagination }
import ../parts/status { Mark }
import ../survey/cell { Status }
import ../survey/dataset { Dataset }

// This many fit across a laptop's screen.
const interviews_per_page = 36

// Positions in a dataset's interviews and questions.
pub data Spot { interview: Int, question: Int }

// Marks that don't have the `highlighted` status are faded.
pub view Weave(combined: Dataset, chosen: Spot, highlighted: Status?, on.choose: Spot) {
  live page = chosen.interview / interviews_per_page
  live shown = positions_on(@page, combined)
  live bands = @shown.group_by(position => combined.interviews[position].version)

  fn move(across: Int, down: Int) {
    on.choose(Spot {
      interview: (chosen.interview + across).clamp(0, combined.interviews.size - 1),
      question: (chosen.question + down).clamp(0, combined.questions.size - 1),
    })

    Window.focus("chosen-tile")
  }

  if combined.interviews.size > interviews_per_page {
    <Pagination
      label="Pages of interviews"
      page={@page + 1}
      page_count={combined.interviews.size.ceil_div(interviews_per_page)}
      on.change={on.choose(Spot { ..chosen, interview: (value - 1) * interviews_per_page })}
    />
  }
  <div
    class="weave"
    role="group"
    aria-label="Every question in every interview"
    on.keydown.left.prevent={move(-1, 0)}
    on.keydown.right.prevent={move(1, 0)}
    on.keydown.up.prevent={move(0, -1)}
    on.keydown.down.prevent={move(0, 1)}
  >
    <div class="names">
      <div class="band-title"></div>
      for index, question in combined.questions {
        <div class="name" class.chosen={index == chosen.question}>{question.name}</div>
      }
    </div>
    for version, positions in @bands key version {
      <div class="band" style.--interviews={positions.size}>
        <div class="band-title">{combined.forms[version].name}</div>
        for row in 0..combined.questions.size {
          for position in positions {
            spot = Spot { interview: position, question: row }
            <Tile
              combined={combined}
              spot={spot}
              is_chosen={spot == chosen}
              highlighted={highlighted}
              on.click={on.choose(spot)}
            />
          }
        }
      </div>
    }
  </div>
}

fn positions_on(page: Int, combined: Dataset) -> List<Int> {
  start = page * interviews_per_page
  List.filled_by(min(interviews_per_page, combined.interviews.size - start), at => start + at)
}

view Tile(combined: Dataset, spot: Spot, is_chosen: Bool, highlighted: Status?, on.click) {
  interview = combined.interviews[spot.interview]
  question = combined.questions[spot.question]
  found = combined.cell(interview, question).status()
  label = "{combined.label(interview)}, {question.name}: {found.label}"

  <button
    class="plain tile"
    class.faded={highlighted is some(wanted) and wanted != found}
    id={if is_chosen { "chosen-tile" }}
    tabindex={if is_chosen { 0 } else { -1 }}
    aria-label={label}
    aria-pressed={is_chosen}
    data-tip={label}
    on.click={on.click()}
  >
    <Mark status={found}/>
  </button>
}
