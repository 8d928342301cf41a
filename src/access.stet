// Who may see and do what. An export that takes `Staff` is for growers alone, and the server
// refuses anyone else before it runs. Every other export asks these functions.
import server/backend { User }
import ./roles { Role }

pub fn is_grower(user: User) -> Bool { user.role >= Role.grower.rank() }
