// The first screen.
import ./layout { Shell }

view WriteScreen() at "/" in Shell { <a href="/names">"Names"</a> }
