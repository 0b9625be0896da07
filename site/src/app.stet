// A cleanup for survey exports, which gives a reason for every blank.
import widgets/tooltips
import ./stages/overview { Overview }

view Page() {
  <main class="flow"><Overview/></main>
  <tooltips.Tooltips/>
}
