// One day's washing order.
import ./layout { Shell }

view Today() at "/" in Shell {
  <h1>"Today"</h1>
  <p class="empty">"There are no loads yet."</p>
}
