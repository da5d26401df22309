// The first screen after signing in.
import ../../src/account
import ./editor_desk { EditorDesk }
import ./layout { Shell }

view HomeScreen() at "/" in Shell {
  live profile = await Server.account.profile()

  if @profile.is_editor { <EditorDesk today={@profile.today}/> }
}
