// Who may see and do what. An export that's only for editors takes `Staff`, and the others ask
// here.
import server/backend { User }
import ./roles { Role }

pub fn is_editor(user: User) -> Bool { user.role >= Role.editor.rank() }
pub fn is_admin(user: User) -> Bool { user.role >= Role.admin.rank() }
