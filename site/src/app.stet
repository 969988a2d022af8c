// A planner for a power outage: what a home's solar panels and battery can keep running.
import ./views/chart { Chart }
import ./views/verdict { Verdict }

view Page() {
  <main>
    <div class="outlook dark">
      <div class="page-columns">
        <section aria-label="Outlook"><Verdict/><Chart/></section>
      </div>
    </div>
  </main>
}
