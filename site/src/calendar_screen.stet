// The first screen.
import ./layout { Shell }

view CalendarScreen() at "/" in Shell { <p class="empty">"There's no term to plan yet."</p> }
