// What the estimate takes for granted, for someone deciding how far to trust it.

pub view Assumptions() {
  <footer class="assumptions">
    <div>
      <h2>"The sun"</h2>
      <p>
        "On a clear day, each kW of panels makes 3 kWh in winter, 4.7 in spring or fall, and 5.8 in summer. "
        "That suits an unshaded roof in the middle latitudes. The battery charges as fast as the sun allows."
      </p>
    </div>
    <div>
      <h2>"The power check"</h2>
      <p>
        "Everything that shares an hour is counted as running at once, while a motor starts. "
        "The battery’s line assumes that the inverter keeps going, and restarts with the sun or a top-up."
      </p>
    </div>
    <div>
      <h2>"It’s an estimate"</h2>
      <p>
        "Anything that isn’t in your list is counted as off. Check your own labels, leave a margin, "
        "and have a second plan for medical equipment. Your plan stays in this browser."
      </p>
    </div>
  </footer>
}
