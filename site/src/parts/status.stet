// How a status looks. A mark is filled if there's an answer, and hollow for a blank.
import ../survey/cell { Status }

pub view Mark(status: Status) {
  <span class="mark" data-status={status} aria-hidden="true"></span>
}

pub view StatusLabel(status: Status) {
  <span class="status-label"><Mark status={status}/>{status.label}</span>
}
