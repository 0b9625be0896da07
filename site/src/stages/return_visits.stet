// The last stage, which lists the households to go back to, and what to ask each one.
import icons { Icon }
import widgets/tabs
import widgets/toasts
import ../navigation
import ../parts/download { download_csv }
import ../parts/status { Mark }
import ../survey/cell { Status }
import ../survey/downloads
import ../survey/errands { Need }
import ../survey/visits { Visit }
import ../workspace
import ./finding_dialog { Draft, FindingDialog }
import ./return_findings { FindingsTable, SetAsideWarning }
import ./return_settings { VisitSettings }
import ./sheet_dialog { SheetDialog }

table cause_of(need: Need) -> Status {
  :ask     => :missing
  :clarify => :undecided
  :recheck => :off_path
}

type Part = to_visit | findings

pub view ReturnVisits() {
  var part = Part.to_visit
  var draft: Draft? = none
  var is_pasting = false

  live trips = visits.trips(workspace.planned, workspace.place)
  live questions = workspace.planned.sum(visit => visit.items.size)

  action copy_list() {
    skip if running

    if await Clipboard.write(visits.as_message(@trips)) {
      toasts.show("Copied, to paste into a message.", kind: :success)
    } else {
      toasts.show("This browser wouldn't copy the list.", kind: :error)
    }
  }

  <header>
    <hgroup>
      <h1>"Return visits"</h1>
      <p>
        "{@questions.with_noun("question", "questions")} for "
        "{workspace.planned.size.with_noun("household", "households")}. "
        <span class="screen-only">
          "Record what the team finds, and they'll drop off this list."
        </span>
      </p>
    </hgroup>
    <div class="row screen-only">
      <button on.click={@is_pasting = true}>
        <Icon name={icons.clipboard_paste}/>"Paste a filled sheet"
      </button>
      if not @trips.is_empty() {
        <button on.click={copy_list()}><Icon name={icons.clipboard_copy}/>"Copy"</button>
        <button
          on.click={download_csv("return-visits.csv", downloads.visit_rows(workspace.planned))}
        >
          <Icon name={icons.download}/>"Download"
        </button>
        <button class="primary" on.click={Window.print()}>
          <Icon name={icons.printer}/>"Print"
        </button>
      }
    </div>
  </header>
  <SetAsideWarning/>
  <tabs.Tabs
    id="visits"
    class="screen-only"
    aria-label="Lists"
    items={Part.all}
    selected={@part}
    on.select={@part = value}
  >
    view label(each_part) {
      match each_part {
        :to_visit => "To visit"
        :findings => "Findings ({workspace.record.size.with_commas()})"
      }
    }
  </tabs.Tabs>
  <tabs.Panel id="visits">
    if @part == :findings { <FindingsTable/> }
    // It's the list that's printed, whichever is open.
    <div class="stack" class.print-only={@part != :to_visit}>
      <VisitSettings/>
      if @trips.is_empty() {
        <div class="empty"><Icon name={icons.house}/><h2>"Nobody needs a return visit"</h2></div>
      }
      <div class="trips">
        for index, trip in @trips key index {
          <div class="card trip" tabindex="-1">
            <h2><Icon name={icons.map_pin}/>{trip.title}</h2>
            for visit in trip.visits { <Household visit={visit} on.record={@draft = value}/> }
          </div>
        }
      </div>
    </div>
  </tabs.Panel>
  if @is_pasting { <SheetDialog on.close={@is_pasting = false}/> }
  if @draft is some(draft) { <FindingDialog draft={draft} on.close={@draft = none}/> }
}

view Household(visit: Visit, on.record: Draft) {
  <div class="visit" tabindex="-1">
    <h3>
      <button class="link" on.click={navigation.show_interview(visit.position)}>
        {visit.household}
      </button>
      <small class="muted">" {visit.version}"</small>
    </h3>
    <ul>
      for item in visit.items {
        <li>
          <Mark status={cause_of(item.need)}/>
          <p>
            <b>"{item.need.label} {item.question}. "</b>
            <span class="muted">{item.note}</span>
            if item.takes is :no_finding(obstacle) {
              <small class="warning screen-only">
                " {obstacle.reason} So it takes no finding."
              </small>
            }
          </p>
          if item.takes is :finding(about) {
            <button
              class="small screen-only"
              aria-label="Record {item.question} for {visit.household}, {visit.version}"
              on.click={on.record(Draft { about, version: visit.version, note: item.note })}
            >
              "Record"
            </button>
          }
        </li>
      }
    </ul>
  </div>
}
