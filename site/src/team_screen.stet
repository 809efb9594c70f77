// Everyone's open tasks.
import ../../src/team
import ./layout { Shell }

view TeamScreen() at "/team" in Shell {
  live titles = await Server.team.board()

  <h1>"Team"</h1>
  if @titles.is_empty() { <p class="empty">"Nobody has an open task."</p> }
  for i, title in @titles key i { <p>{title}</p> }
}
