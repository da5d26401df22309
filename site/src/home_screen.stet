// The first screen after signing in.
import time { YearMonth }
import ../../src/account
import ./editor_desk { EditorDesk }
import ./layout { Shell }
import ./schedule { Schedule }

view HomeScreen(month: YearMonth? = none) at "/" in Shell {
  live profile = await Server.account.profile()

  if @profile.is_editor {
    <EditorDesk today={@profile.today}/>
  } else if @profile.paper is some(paper) {
    <Schedule paper={paper} month={month else @profile.today.year_month()} today={@profile.today}/>
  } else {
    <h1>"Welcome, {@profile.name}"</h1>
    <p class="empty">"Your account isn't linked to a paper yet. Ask the editor to link it."</p>
  }
}
